// The ratchet itself: each folder's standard is the best share of covered lines that it has had.
import ./tally { Folders, Share }

// Every folder that had a standard still has one, and it's no lower.
pub spec fn never_lower(before: Folders, after: Folders) -> Bool {
  every folder, was in before {
    after.get(folder) is some(now) and now.covered * was.lines >= was.covered * now.lines
  }
}

// Every folder that has lines and a standard is at least as well covered as that standard.
pub spec fn meets(folders: Folders, standards: Folders) -> Bool {
  every folder, now in folders {
    if standards.get(folder) is some(standard) {
      now.covered * standard.lines >= standard.covered * now.lines
    }
  }
}

pub type Change = first | raised | held | slipped

pub fn compare(now: Share, standard: Share?) -> Change {
  was = standard else return :first
  if now.is_below(was) { :slipped } else if was.is_below(now) { :raised } else { :held }
}

pub fn count_slipped(folders: Folders, standards: Folders) -> Int {
  claim (result == 0) == meets(folders, standards)

  folders.count((folder, now) => compare(now, standards.get(folder)) == :slipped)
}

pub fn slipped_folders(folders: Folders, standards: Folders) -> List<Text> {
  folders.filter((folder, now) => compare(now, standards.get(folder)) == :slipped).keys()
}

pub spec fn better(standard: Share?, coverage: Share?) -> Share? {
  was = standard else return coverage
  now = coverage else return standard
  if now.covered * was.lines > was.covered * now.lines { now } else { was }
}

// Each folder's standard is the better of its old one and its coverage now.
spec fn is_best_of(raised: Folders, standards: Folders, folders: Folders) -> Bool {
  every folder: Text {
    raised.get(folder) == better(standards.get(folder), folders.get(folder))
  }
}

pub fn raise(standards: Folders, folders: Folders) -> Folders {
  claim is_best_of(result, standards, folders)
  claim never_lower(standards, result)

  var raised = copy standards
  for folder, now in folders {
    invariant every other: Text {
      raised.get(other)
        == if _rest.has(other) {
          standards.get(other)
        } else {
          better(standards.get(other), folders.get(other))
        }
    }

    if compare(now, standards.get(folder)) is :first | :raised { raised[folder] = now }
  }

  raised
}
