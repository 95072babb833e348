// Judges one run against the baseline, and works out the next baseline.
import ./baseline { Baseline }
import ./coverage { Coverage }
import ./paths
import ./standards { count_slipped, is_best_of, meets, never_lower, raise }
import ./tally { Folders, roll_up }

pub data Judgment {
  folders: Folders,    // Each folder's coverage in this run.
  standards: Folders,  // What it was compared with.
  slipped_count: Int,
  next: Baseline,
}

pub fn judge(before: Baseline, coverage: Coverage) -> Judgment {
  claim never_lower(before.standards, result.next.standards)
  claim is_best_of(result.next.standards, before.standards, result.folders)
  claim (result.slipped_count == 0) == meets(result.folders, before.standards)

  folders = roll_up(coverage.files.map((file, lines) => ("{paths.parent(file)}", lines.tally())))
  Judgment {
    folders,
    standards: before.standards,
    slipped_count: count_slipped(folders, before.standards),
    next: Baseline { standards: raise(before.standards, folders) },
  }
}

pub type Verdict = pass | slipped(Int) | rejected(Int) | nothing_measured

// Returns why the reports can't be trusted to set a standard, if they can't.
pub fn incompleteness(coverage: Coverage, rejected_count: Int) -> Verdict? {
  claim if rejected_count > 0 { result is some(:rejected(_)) }

  if rejected_count > 0 { return :rejected(rejected_count) }
  if coverage.files.all((_, lines) => lines.measured.is_empty()) { return :nothing_measured }
  none
}

pub fn Judgment.verdict(self) -> Verdict {
  if @slipped_count == 0 { :pass } else { :slipped(@slipped_count) }
}
