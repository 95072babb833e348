// Judges one run against the baseline, and works out the next baseline.
import ./baseline { Baseline }
import ./coverage { Coverage }
import ./project { Project }
import ./standards { count_slipped, is_best_of, meets, never_lower, raise }
import ./tally { Folders }
import ./tracking { TrackedFile }

pub data Judgment {
  files: List<TrackedFile>,
  folders: Folders,    // Each folder's coverage in this run.
  standards: Folders,  // What it was compared with.
  slipped_count: Int,
  next: Baseline,
}

fn judge(before: Baseline, project: Project, coverage: Coverage) -> Judgment {
  claim never_lower(before.standards, result.next.standards)
  claim is_best_of(result.next.standards, before.standards, result.folders)
  claim (result.slipped_count == 0) == meets(result.folders, before.standards)

  files = tracking.track(before.files, project, coverage)
  folders = tracking.totals(files)
  next = Baseline {
    standards: raise(before.standards, folders),
    files: Map.of(files, file => (file.path, file.known)),
  }

  slipped_count = count_slipped(folders, before.standards)
  Judgment { files, folders, standards: before.standards, slipped_count, next }
}

// Makes this run the baseline, as if it were the first. Nothing else lowers a standard.
fn accept(before: Baseline, project: Project, coverage: Coverage) -> Judgment {
  fresh = judge(Baseline.empty(), project, coverage)
  slipped_count = count_slipped(fresh.folders, before.standards)
  Judgment { ..fresh, standards: before.standards, slipped_count }
}

pub data Run { project: Project, coverage: Coverage, accepts: Bool }

pub fn Run.against(self, before: Baseline) -> Judgment {
  claim @accepts or never_lower(before.standards, result.next.standards)

  if @accepts { accept(before, @project, @coverage) } else { judge(before, @project, @coverage) }
}

pub type Verdict = pass | slipped(Int) | accepted(Int) | rejected(Int) | nothing_measured

// Returns why the reports can't be trusted to set a standard, if they can't.
pub fn incompleteness(coverage: Coverage, rejected_count: Int) -> Verdict? {
  claim if rejected_count > 0 { result is some(:rejected(_)) }

  if rejected_count > 0 { return :rejected(rejected_count) }
  if coverage.files.all((_, lines) => lines.measured.is_empty()) { return :nothing_measured }
  none
}

pub fn Run.verdict(self, judgment: Judgment) -> Verdict {
  claim (result == :pass) == (judgment.slipped_count == 0)

  count = judgment.slipped_count
  if count == 0 { :pass } else if @accepts { :accepted(count) } else { :slipped(count) }
}
