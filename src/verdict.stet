// Decides which version of a row stays in the table, if any.
import ./entry { Aside, Index, Reason }
import ./row { Row }

// Whether a witness has this version of a row. One that's damaged can't say no.
pub type Testimony = yes | no | unsure

// The witnesses are the row tree, the name index and the city index.
pub data Version { row: Row, witnesses: [Testimony; 3] }

// A version, and the reason that it's set aside for, or none if it stays.
pub data Ruling { version: Version, reason: Reason? }

// Returns what this ruling puts in the review list, if anything.
pub fn Ruling.aside(self) -> Aside? { Aside { reason: try @reason, row: @version.row } }

// Returns the version that stays, given the rulings on one row.
pub fn winner(rulings: [Ruling]) -> read Version? {
  (try rulings.first_where(ruling => ruling.reason is none)).version
}

pub fn Version.votes(self, answer: Testimony) -> Int {
  claim result
    == Int(@witnesses[0] == answer) + Int(@witnesses[1] == answer) + Int(@witnesses[2] == answer)

  @witnesses.count(witness => witness == answer)
}

// Whether the row tree has this version, and the index denies it.
pub fn Version.is_missing_from(self, index: Index) -> Bool {
  [tree, names, cities] = @witnesses
  tree == :yes and match index {
    :name => names == :no
    :city => cities == :no
  }
}

pub spec fn deserves_to_stay(versions: [Version], at: Int) -> Bool {
  versions[at].votes(:yes) >= 1
    and versions[at].votes(:yes) >= versions[at].votes(:no)
    and (versions[at].votes(:yes) != versions[at].votes(:no) or versions[at].witnesses[0] == :yes)
    and every other in 0..versions.size {
      other == at or versions[other].votes(:yes) < versions[at].votes(:yes)
    }
}

// Returns none for the version that stays. No version has more yeses than the leader.
fn doubt_about(versions: [Version], at: Int, leader: Int, is_tied: Bool) -> Reason? {
  require 0 <= at < versions.size, 0 <= leader < versions.size
  proved require every rival in versions { rival.votes(:yes) <= versions[leader].votes(:yes) }
  proved require is_tied == has_equal(versions, leader)

  claim (result is none) == deserves_to_stay(versions, at)

  support = versions[at].votes(:yes)
  if support < versions[leader].votes(:yes) { return :outvoted }
  if is_tied { return :conflict }

  // The row tree breaks a tie between the yeses and the noes.
  lead = support - versions[at].votes(:no)
  if lead > 0 or (lead == 0 and versions[at].witnesses[0] == :yes) { none } else { :unconfirmed }
}

fn has_equal(versions: [Version], at: Int) -> Bool {
  any other in 0..versions.size {
    other != at and versions[other].votes(:yes) == versions[at].votes(:yes)
  }
}

// Weighs the different versions that were found of one row.
pub fn judge(versions: [Version]) -> List<Ruling> {
  // Each version gets a ruling, and nothing else does. It stays exactly if it has more witnesses
  // than any other, and they outweigh its noes.
  claim result.size == versions.size and every at, ruling in result {
    ruling.version == versions[at] and (ruling.reason is none) == deserves_to_stay(versions, at)
  }

  claim every at in 0..versions.size {
    if deserves_to_stay(versions, at) { winner(result) == versions[at] }
  }

  claim if winner(result) is some(kept) {
    any at in 0..versions.size { deserves_to_stay(versions, at) and versions[at] == kept }
  }

  // A version that a witness denies stays only if the row tree or both indexes vouch for it.
  claim if winner(result) is some(kept) {
    match kept.witnesses {
      [:yes, _, _] | [_, :yes, :yes] => true
      [tree, names, cities] => tree != :no and names != :no and cities != :no
    }
  }

  // If two versions have as much evidence, and none has more, then none of them is chosen.
  claim every first in 0..versions.size {
    every second in 0..first {
      if every version in versions {
        version.votes(:yes) <= min(versions[first].votes(:yes), versions[second].votes(:yes))
      } {
        winner(result) is none
      }
    }
  }

  leader = versions.find_max_by(version => version.votes(:yes)) else return []
  is_tied = has_equal(versions, leader)
  List.filled_by(versions.size, at => Ruling {
    version: versions[at],
    reason: doubt_about(versions, at, leader, is_tied),
  })
}
