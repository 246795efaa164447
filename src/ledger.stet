// Hands out pages during a repair.

// `spare` is a stack: its last page is the next to be used, or else the first on the free list.
pub type Ledger { pub readonly is_owned: List<Bool>, pub readonly spare: List<Size> }
  // Every page is either owned, or is among the spare ones exactly once.
  claim every number in @spare { number < @is_owned.size and not @is_owned[number] }
  claim every number in 0..@is_owned.size {
    @is_owned[number] or @spare.count(held => held == number) == 1
  }

// The spare pages that are in `use_last` are used after all the others, in the order given.
pub fn Ledger.new(take is_owned: List<Bool>, use_last: [Size]) -> Ledger {
  require every number in use_last { number < is_owned.size }

  claim result.is_owned == old is_owned

  var is_placed = copy is_owned, spare = List<Size>()
  for number in reverse use_last {
    if not is_placed[number] { spare.push(number) }
    is_placed[number] = true
  }

  for number in reverse 0..is_owned.size {
    invariant every other in 0..is_owned.size {
      spare.count(held => held == other) + Int(is_owned[other])
        == Int(is_placed[other] or other >= number)
    }

    if not is_placed[number] { spare.push(number) }
  }

  Ledger { is_owned, spare }
}

// The file grows only when there's no spare page.
pub fn Ledger.allocate(edit self) -> Size {
  // No page is handed out twice, or taken from its owner.
  claim (old @is_owned).get(result) != true and @is_owned[result]
  claim every number in 0..(old @is_owned).size {
    number == result or @is_owned[number] == (old @is_owned)[number]
  }

  if @spare.pop() is some(number) {
    @is_owned[number] = true
    return number
  }

  @is_owned.push(true)
  @is_owned.size - 1
}

test "spare pages are used in order, and then new ones" {
  var ledger = Ledger([true, false, false, true, false, false], use_last: [4, 1])
  expect List.filled_by(5, _ => ledger.allocate()) == [2, 5, 4, 1, 6]
}
