// The terms and lemmas that lead from the survey's entries to the claims of `examine`.
part of diagnosis

spec fn is_in_order(sightings: [Sighting]) -> Bool {
  every later in 0..sightings.size {
    every at in 0..later {
      sightings[at].id < sightings[later].id
        or (sightings[at].id == sightings[later].id and sightings[at].key <= sightings[later].key)
    }
  }
}

spec fn are_all_sightings(layout: Survey, sightings: [Sighting]) -> Bool {
  (every seen in sightings { layout.holds(:rows, seen.key, seen.number) }) and every key: Key {
    every number: Int {
      if layout.holds(:rows, key, number) {
        any seen in sightings { seen.key == key and seen.number == number }
      }
    }
  }
}

// Whether these are all the sightings of one row.
spec fn are_of_one_row(layout: Survey, sightings: [Sighting]) -> Bool {
  sightings.size > 0
    and (every seen in sightings {
      evidence.are_rivals(sightings[0].key, seen.key) and layout.holds(:rows, seen.key, seen.number)
    })
    and every key: Key {
      every number: Int {
        if evidence.are_rivals(sightings[0].key, key) and layout.holds(:rows, key, number) {
          any seen in sightings { seen.key == key and seen.number == number }
        }
      }
    }
}

// Whether these are all the sightings of one version.
spec fn are_copies(layout: Survey, copies: [Sighting]) -> Bool {
  copies.size > 0
    and (every seen in copies {
      seen.key == copies[0].key and layout.holds(:rows, seen.key, seen.number)
    })
    and every number: Int {
      if layout.holds(:rows, copies[0].key, number) {
        any seen in copies { seen.number == number }
      }
    }
}

proof fn runs_of_one_id(sightings: [Sighting]) {
  require is_in_order(sightings)
  decreases sightings.size

  claim every run in sightings.chunks_by(seen => seen.id) {
    is_in_order(run)
      and (every seen in run { seen.id == run[0].id and sightings.has(seen) })
      and every seen in sightings { seen.id != run[0].id or run.has(seen) }
  }

  claim every seen in sightings {
    any run in sightings.chunks_by(other => other.id) { run.has(seen) }
  }

  if sightings.size > 0 {
    runs_of_one_id(sightings[sightings.chunks_by(seen => seen.id)[0].size..])
  }
}

proof fn runs_of_one_key(sightings: [Sighting]) {
  require is_in_order(sightings), every seen in sightings { seen.id == sightings[0].id }
  decreases sightings.size

  spec runs = sightings.chunks_by(seen => seen.key[..])
  claim every run in runs {
    (every seen in run { seen.key == run[0].key and sightings.has(seen) })
      and every seen in sightings { seen.key != run[0].key or run.has(seen) }
  }

  claim every seen in sightings {
    any run in runs { run.has(seen) }
  }

  claim every later in 0..runs.size {
    every at in 0..later { runs[at][0].key != runs[later][0].key }
  }

  if sightings.size > 0 {
    spec rest = sightings[runs[0].size..]
    runs_of_one_key(rest)
    prove runs[1..] == rest.chunks_by(seen => seen.key[..])
    prove runs[0][0] == sightings[0]
    prove rest.size == 0 or sightings[0].key < rest[0].key
    prove every seen in rest { seen.key != sightings[0].key }
    prove every run in runs[1..] { rest.has(run[0]) }
  }
}

proof fn runs_are_rows(layout: Survey, sightings: [Sighting]) {
  require are_all_sightings(layout, sightings), is_in_order(sightings)

  spec runs = sightings.chunks_by(seen => seen.id)
  claim every run in runs { are_of_one_row(layout, run) and is_in_order(run) }
  claim every key: Key {
    if evidence.is_readable(layout, :rows, key) {
      any run in runs { entry.read_id(key) == run[0].id }
    }
  }

  runs_of_one_id(sightings)
}

spec fn distinct_keys(sightings: [Sighting]) -> List<Key> {
  sightings.chunks_by(seen => seen.key[..]).map(copies => copies[0].key)
}

// Whether these are the keys of all the readable versions of one row, each once.
spec fn are_all_rivals(layout: Survey, id: Id, keys: [Key]) -> Bool {
  (every key in keys {
    entry.read_id(key) == id and evidence.is_readable(layout, :rows, key)
  })
    and (every key: Key {
      if entry.read_id(key) == id and evidence.is_readable(layout, :rows, key) { keys.has(key) }
    })
    and every later in 0..keys.size {
      every at in 0..later { keys[at] != keys[later] }
    }
}

proof fn runs_are_versions(layout: Survey, sightings: [Sighting]) {
  require are_of_one_row(layout, sightings), is_in_order(sightings)

  claim every copies in sightings.chunks_by(seen => seen.key[..]) {
    are_copies(layout, copies) and evidence.are_rivals(sightings[0].key, copies[0].key)
  }

  claim are_all_rivals(layout, sightings[0].id, distinct_keys(sightings))

  runs_of_one_key(sightings)
}

spec fn Witness.answer(self, key: Key) -> Testimony {
  mention = @entries.get(key) else return if @is_whole { :no } else { :unsure }
  if @stands_by(mention) { :yes } else { :unsure }
}

spec fn Witness.speaks_for(self, layout: Survey, index: Index) -> Bool {
  @index == index
    and every key: Key { @answer(key) == evidence.index_says(layout, index.tree, key) }
}

spec fn are_sworn(layout: Survey, witnesses: [Witness; 2]) -> Bool {
  witnesses[0].speaks_for(layout, :name) and witnesses[1].speaks_for(layout, :city)
}

spec fn is_version_of(layout: Survey, key: Key, version: Version) -> Bool {
  entry.read_row(key) == version.row
    and version.witnesses[0] == evidence.tree_says(layout, key)
    and version.votes(:yes) == evidence.votes(layout, key, :yes)
    and version.votes(:no) == evidence.votes(layout, key, :no)
}

spec fn are_versions_of(layout: Survey, keys: [Key], versions: [Version]) -> Bool {
  versions.size == keys.size
    and every at in 0..keys.size { is_version_of(layout, keys[at], versions[at]) }
}

proof fn verdict_follows_evidence(layout: Survey, id: Id, keys: [Key], versions: [Version]) {
  require are_all_rivals(layout, id, keys), are_versions_of(layout, keys, versions)

  claim every at in 0..keys.size {
    verdict.deserves_to_stay(versions, at) == evidence.deserves_to_stay(layout, keys[at])
  }
}

spec fn follows_evidence(layout: Survey, id: Id, rulings: [Ruling]) -> Bool {
  (verdict.winner(rulings) is not some(kept) or was_read(layout, kept.row, stays: true))
    and (every ruling in rulings {
      ruling.reason is none or was_read(layout, ruling.version.row, stays: false)
    })
    and every key: Key {
      if entry.read_id(key) == id and evidence.is_readable(layout, :rows, key) {
        entry.read_row(key) is some(row)
          and if evidence.deserves_to_stay(layout, key) {
            verdict.winner(rulings) is some(kept) and kept.row == row
          } else {
            is_set_aside(rulings, row)
          }
      }
    }
}
