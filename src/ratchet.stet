// Judges one run against the baseline, and works out the next baseline.
part doubt, settling

import ./accounting { accounts_for, is_new, recorded_files_are_remembered, remembers }
import ./ambiguity
import ./baseline { Baseline, KnownFile }
import ./coverage { Coverage }
import ./history { History }
import ./paths
import ./placement { Placement }
import ./project { Project }
import ./standards { better, count_slipped, meets, never_lower, raise, slipped_folders }
import ./tally { Folders, Share }
import ./totals { adds_up, exclusions_are_left_out, folder_totals, top_has_included }
import ./tracked_file { TrackedFile, records_of }
import ./tracking { Tracking }

pub data Run {
  project: Project,
  coverage: Coverage,
  stated_moves: List<(Text, Text)> = [],
  accepts: Bool = false,
}

pub data Judgment {
  files: List<TrackedFile>,
  no_longer_listed: List<Text>,  // Files that left the list in this run, and weren't followed.
  folders: Folders,              // Each folder's coverage in this run.
  standards: Folders,            // What it was compared with.
  slipped_count: Int,
  has_doubtful_move: Bool,  // The slip may come from a move that was missed or guessed wrongly.
  history: History,         // What the baseline remembered, with each file at its path in this run.
  next: Baseline,
}

pub fn Run.against(self, before: Baseline) -> Judgment {
  claim @accepts or never_lower(before.standards, result.next.standards)
  claim @accepts or every folder: Text {
    result.next.standards.get(folder)
      == if (result.has_doubtful_move and is_involved(folder, before, @project, @coverage))
          or (before.standards.has(folder)
            and ambiguity.holds_back(folder, result.files, @project, @coverage)) {
              before.standards.get(folder)
            } else {
              better(before.standards.get(folder), result.folders.get(folder))
            }
  }

  claim if @accepts {
    every folder: Text {
      result.next.standards.get(folder) == result.folders.get(folder)
    }
  }

  // An excluded folder has no total, so it can't slip, and its standard is neither set nor raised.
  claim every folder: Text {
    if @project.has_excluded(folder) {
      not result.folders.has(folder)
        and result.next.standards.get(folder)
          == if @accepts { none } else { before.standards.get(folder) }
    }
  }

  // Whatever has moved, a file counts toward the top exactly when it lies outside those folders.
  claim top_has_included(result.folders, result.files, @project)

  claim if result.has_doubtful_move {
    result.slipped_count > 0
      and (not result.no_longer_listed.is_empty() or has_move(result.files))
      and loses_and_gains(before, @project, result.files)
  }

  // Such a run adds no path to the baseline's files and removes none, so the move can still be
  // stated.
  claim if result.has_doubtful_move { has_same_paths(result.next, before) }

  claim (result.slipped_count == 0) == meets(result.folders, before.standards)

  // The verdict is the one that the run gets with each moved file in its old folder.
  claim @accepts
    or (result.slipped_count == 0) == meets(
      folder_totals(tracking.track(before, @project, @coverage, @stated_moves).files),
      before.standards,
    )

  // What's compared is the sum of the reports' lines, and of the lines that have gone missing.
  claim adds_up(result.folders, result.files)
  claim accounts_for(
    result.files,
    if @accepts { Baseline.empty() } else { before },
    @project,
    @coverage,
  )

  // Each file is recorded, though only its size is if a doubtful move holds it back.
  claim every file in result.files {
    if result.has_doubtful_move and is_held_back(file, before, @project, @coverage) {
      result.next.record_of(file.path) == resized(before.record_of(file.path), file)
    } else {
      result.next.record_of(file.path) == file.record()
    }
  }

  claim if result.has_doubtful_move {
    every path, was in before.files {
      @project.files.has(path) or result.next.record_of(path) == was.without_past()
    }
  }

  // Whatever the verdict, no listed file's size is forgotten, so it can't go missing unseen.
  claim remembers(
    result.next,
    if @accepts { Baseline.empty() } else { before },
    @project,
    @coverage,
  )

  // To accept a run is to treat it as the first. Nothing else lowers a standard.
  start = if @accepts { Baseline.empty() } else { before }
  tracked = tracking.track(start, @project, @coverage, @stated_moves)
  files = @settle_if_harmless(start, tracked.files)
  folders = folder_totals(files)
  history = History.saved_in(start).following(files)
  has_doubtful_move = @has_doubtful_move(start, tracked, folders)
  next = if has_doubtful_move {
    @baseline_held_back(start, tracked, folders)
  } else {
    @baseline_in_full(start, files, tracked.unmeasured, folders, history)
  }

  proof exclusions_are_left_out(folders, files, @project)
  Judgment {
    files,
    no_longer_listed: tracked.no_longer_listed,
    folders,
    standards: before.standards,
    slipped_count: count_slipped(folders, before.standards),
    has_doubtful_move,
    history,
    next,
  }
}

// Returns the baseline after a run that has no doubtful move.
fn Run.baseline_in_full(
  self,
  before: Baseline,
  files: [TrackedFile],
  take unmeasured: Set<Text>,
  folders: Folders,
  take history: History,
) -> Baseline {
  proved require accounts_for(files, before, @project, @coverage)
  claim never_lower(before.standards, result.standards)
  claim every folder: Text {
    result.standards.get(folder) == @earned_standard(folder, before.standards, folders, files)
  }

  claim every file in files { result.record_of(file.path) == file.record() }
  claim remembers(result, before, @project, @coverage)

  standards = @raise_standards(before.standards, folders, files)
  history.record(folders, standards, files)
  history.save_in(Baseline { standards, files: records_of(files), unmeasured })
}

spec fn Run.earned_standard(
  self,
  folder: Str,
  standards: Folders,
  folders: Folders,
  files: [TrackedFile],
) -> Share? {
  if standards.has(folder) and ambiguity.holds_back(folder, files, @project, @coverage) {
    standards.get(folder)
  } else {
    better(standards.get(folder), folders.get(folder))
  }
}

// A folder that an ambiguous path holds back may get its first standard, but can't raise one.
fn Run.raise_standards(
  self,
  standards: Folders,
  folders: Folders,
  files: [TrackedFile],
) -> Folders {
  claim never_lower(standards, result)
  claim every folder: Text {
    result.get(folder) == @earned_standard(folder, standards, folders, files)
  }

  held_back = ambiguity.held_back_folders(files, @project, @coverage)
  raise(
    standards,
    folders.filter((folder, _) => not (held_back.has(folder) and standards.has(folder))),
  )
}

pub type Verdict = pass | slipped(Int) | accepted(Int) | rejected(Int) | nothing_measured

// Returns why the reports can't be trusted to set a standard, if they can't.
pub fn incompleteness(coverage: Coverage, project: Project, rejected_count: Int) -> Verdict? {
  claim if rejected_count > 0 { result is some(:rejected(_)) }

  if rejected_count > 0 { return :rejected(rejected_count) }
  if coverage.files.all((path, lines) => lines.measured.is_empty() or project.excludes_file(path)) {
    return :nothing_measured
  }

  none
}

pub fn Run.verdict(self, judgment: Judgment) -> Verdict {
  claim (result == :pass) == (judgment.slipped_count == 0)
  claim result == :pass or if @accepts { result is :accepted(_) } else { result is :slipped(_) }

  count = judgment.slipped_count
  if count == 0 { :pass } else if @accepts { :accepted(count) } else { :slipped(count) }
}
