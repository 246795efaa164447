// Each argument is a version's testimony, such as "yn?". Returns what becomes of each.
fn fates(testimonies: [Str]) -> Text {
  versions = testimonies.map(letters => Version {
    row: Row { id: 1, name: "Ada", city: "Oslo", note: letters },
    witnesses: [testimony(letters[0]), testimony(letters[1]), testimony(letters[2])],
  })

  judge(versions)
    .map(ruling => if ruling.reason is some(reason) { "{reason.name}" } else { "kept" })
    .join(" ")
}

table testimony(letter: u8) -> Testimony {
  'y'  => :yes
  'n'  => :no
  else => :unsure
}

test fates {
  []                    => ""
  ["yyy"]               => "kept"
  ["nyy"]               => "kept"
  ["yn?"]               => "kept"
  ["y?n"]               => "kept"
  ["??y"]               => "kept"
  ["?yn"]               => "unconfirmed"
  ["?ny"]               => "unconfirmed"
  ["ny?"]               => "unconfirmed"
  ["n?y"]               => "unconfirmed"
  ["?yn", "?nn"]        => "unconfirmed outvoted"
  ["?yn", "?ny"]        => "conflict conflict"
  ["ynn"]               => "unconfirmed"
  ["???"]               => "unconfirmed"
  ["nyn", "yyy"]        => "outvoted kept"
  ["ynn", "nyy"]        => "outvoted kept"
  ["yyn", "nyy"]        => "conflict conflict"
  ["ynn", "nnn"]        => "unconfirmed outvoted"
  ["yyn", "nny", "nyy"] => "conflict outvoted conflict"
}
