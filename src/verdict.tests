import ./fixtures

// Each argument is a version's testimony, such as "yn?". Returns what becomes of each.
fn fates(testimonies: [Str]) -> Text {
  versions = testimonies.map(letters => Version {
    row: Row { id: 1, name: "Ada", city: "Oslo", note: letters },
    witnesses: fixtures.witnesses(letters),
  })

  judge(versions)
    .map(ruling => if ruling.reason is some(reason) { "{reason.name}" } else { "kept" })
    .join(" ")
}

test fates {
  []                    => ""
  ["yyy"]               => "kept"
  ["nyy"]               => "kept"
  ["yn?"]               => "kept"
  ["y?n"]               => "kept"
  ["??y"]               => "kept"
  ["?yn"]               => "unconfirmed"
  ["?ny"]               => "unconfirmed"
  ["ny?"]               => "unconfirmed"
  ["n?y"]               => "unconfirmed"
  ["?yn", "?nn"]        => "unconfirmed outvoted"
  ["?yn", "?ny"]        => "conflict conflict"
  ["ynn"]               => "unconfirmed"
  ["???"]               => "unconfirmed"
  ["nyn", "yyy"]        => "outvoted kept"
  ["ynn", "nyy"]        => "outvoted kept"
  ["yyn", "nyy"]        => "conflict conflict"
  ["ynn", "nnn"]        => "unconfirmed outvoted"
  ["yyn", "nny", "nyy"] => "conflict outvoted conflict"
}
