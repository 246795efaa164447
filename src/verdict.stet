// Decides which version of a row stays in the table, if any.
import ./entry { Aside, Reason }
import ./row { Row }

// Whether a witness has this version of a row. One that's damaged can't say no.
pub type Testimony = yes | no | unsure

// The witnesses are the row tree, the name index and the city index.
pub data Version { row: Row, witnesses: [Testimony; 3] }

pub data Verdict { kept: Row?, set_aside: List<Aside> }

pub fn Version.votes(self, answer: Testimony) -> Int {
  claim result
    == Int(@witnesses[0] == answer) + Int(@witnesses[1] == answer) + Int(@witnesses[2] == answer)

  @witnesses.count(witness => witness == answer)
}

pub spec fn deserves_to_stay(versions: [Version], at: Int) -> Bool {
  versions[at].votes(:yes) >= 1
    and versions[at].votes(:yes) >= versions[at].votes(:no)
    and (versions[at].votes(:yes) != versions[at].votes(:no) or versions[at].witnesses[0] == :yes)
    and every other in 0..versions.size {
      other == at or versions[other].votes(:yes) < versions[at].votes(:yes)
    }
}

// Returns none for the version that stays. No version has more yeses than the leader.
fn doubt_about(versions: [Version], at: Int, leader: Int, is_tied: Bool) -> Reason? {
  require 0 <= at < versions.size, 0 <= leader < versions.size
  proved require every rival in versions { rival.votes(:yes) <= versions[leader].votes(:yes) }
  proved require is_tied == has_equal(versions, leader)

  claim (result is none) == deserves_to_stay(versions, at)

  support = versions[at].votes(:yes)
  if support < versions[leader].votes(:yes) { return :outvoted }
  if is_tied { return :conflict }

  // The row tree breaks a tie between the yeses and the noes.
  lead = support - versions[at].votes(:no)
  if lead > 0 or (lead == 0 and versions[at].witnesses[0] == :yes) { none } else { :unconfirmed }
}

fn has_equal(versions: [Version], at: Int) -> Bool {
  any other in 0..versions.size {
    other != at and versions[other].votes(:yes) == versions[at].votes(:yes)
  }
}

// Weighs the different versions that were found of one row.
pub fn judge(versions: [Version]) -> Verdict {
  // A version stays exactly if it has more witnesses than any other, and they outweigh its noes.
  claim every at in 0..versions.size {
    if deserves_to_stay(versions, at) { result.kept == versions[at].row }
  }

  claim if result.kept is some(kept) {
    any at in 0..versions.size { deserves_to_stay(versions, at) and versions[at].row == kept }
  }

  // A version that a witness denies stays only if the row tree or both indexes vouch for it.
  claim if result.kept is some(kept) {
    any version in versions {
      version.row == kept and match version.witnesses {
        [:yes, _, _] | [_, :yes, :yes] => true
        [tree, names, cities] => tree != :no and names != :no and cities != :no
      }
    }
  }

  // Each of the others is set aside, and nothing else is.
  claim every at in 0..versions.size {
    deserves_to_stay(versions, at)
      or any aside in result.set_aside { aside.row == versions[at].row }
  }

  claim every aside in result.set_aside {
    any at in 0..versions.size {
      not deserves_to_stay(versions, at) and versions[at].row == aside.row
    }
  }

  // If two versions have as much evidence, and none has more, then none of them is chosen.
  claim every first in 0..versions.size {
    every second in 0..first {
      if every version in versions {
        version.votes(:yes) <= min(versions[first].votes(:yes), versions[second].votes(:yes))
      } {
        result.kept is none
      }
    }
  }

  var verdict = Verdict { kept: none, set_aside: [] }
  leader = versions.find_max_by(version => version.votes(:yes)) else return verdict
  is_tied = has_equal(versions, leader)
  for at, version in versions {
    if doubt_about(versions, at, leader, is_tied) is some(reason) {
      verdict.set_aside.push(Aside { row: version.row, reason })
    } else {
      verdict.kept = version.row
    }
  }

  verdict
}
