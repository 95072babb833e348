// Judges one run against the baseline, and works out the next baseline.
import ./baseline { Baseline, KnownFile }
import ./coverage { Coverage }
import ./history { History }
import ./project { Project }
import ./standards { better, compare, count_slipped, meets, never_lower, raise }
import ./tally { Folders }
import ./tracking {
  TrackedFile, accounts_for, adds_up, are_deleted, are_same_or_settled, has_move, is_involved,
  is_uncertain, remembers, totals,
}

pub data Run {
  project: Project,
  coverage: Coverage,
  stated_moves: List<(Text, Text)> = [],
  accepts: Bool = false,
}

pub data Judgment {
  files: List<TrackedFile>,
  deleted: List<Text>,  // Files that left the list, and weren't recognized anywhere else.
  folders: Folders,     // Each folder's coverage in this run.
  standards: Folders,   // What it was compared with.
  slipped_count: Int,
  suspects_move: Bool,  // The slip may come from a move that was missed or guessed wrongly.
  history: History,     // What the baseline remembered, with each file at its path in this run.
  next: Baseline,
}

pub fn Run.against(self, before: Baseline) -> Judgment {
  claim @accepts or never_lower(before.standards, result.next.standards)
  claim @accepts or every folder: Text {
    result.next.standards.get(folder)
      == if (result.suspects_move and is_involved(folder, before, @project, @coverage))
          or (before.standards.has(folder)
            and is_uncertain(folder, result.files, @project, @coverage)) {
              before.standards.get(folder)
            } else {
              better(before.standards.get(folder), result.folders.get(folder))
            }
  }

  claim if @accepts {
    every folder: Text {
      result.next.standards.get(folder) == result.folders.get(folder)
    }
  }

  // An excluded folder has no total, so it can't slip, and its standard is neither set nor raised.
  claim every folder: Text {
    if @project.has_excluded(folder) {
      not result.folders.has(folder)
        and result.next.standards.get(folder)
          == if @accepts { none } else { before.standards.get(folder) }
    }
  }

  // Whatever has moved, a file counts toward the top exactly when it lies outside those folders.
  claim tracking.top_has_included(result.folders, result.files, @project)

  claim if result.suspects_move {
    result.slipped_count > 0
      and (not result.deleted.is_empty() or has_move(result.files))
      and loses_and_gains(before, @project, result.files)
  }

  // Such a run adds no path to the baseline's files and removes none, so the move can still be
  // stated.
  claim if result.suspects_move { has_same_paths(result.next, before) }

  claim (result.slipped_count == 0) == meets(result.folders, before.standards)

  // The verdict is the one that the run gets with each moved file in its old folder.
  claim @accepts
    or (result.slipped_count == 0) == meets(
      totals(tracking.track(before, @project, @coverage, @stated_moves).files),
      before.standards,
    )

  // What's compared is the sum of the reports' lines, and of the lines that have gone missing.
  claim adds_up(result.folders, result.files)
  claim accounts_for(
    result.files,
    if @accepts { Baseline.empty() } else { before },
    @project,
    @coverage,
  )

  // Each file is recorded, though only its size is if a doubtful move holds it back.
  claim every file in result.files {
    if result.suspects_move
        and (file.is_excluded or is_involved(file.folder(), before, @project, @coverage)) {
      result.next.record_of(file.path) == resized(before.record_of(file.path), file)
    } else {
      result.next.record_of(file.path) == file.known.without_past()
    }
  }

  claim if result.suspects_move {
    every path, was in before.files {
      @project.files.has(path) or result.next.record_of(path) == was.without_past()
    }
  }

  // Whatever the verdict, no listed file's size is forgotten, so it can't go missing unseen.
  claim remembers(
    result.next,
    if @accepts { Baseline.empty() } else { before },
    @project,
    @coverage,
  )

  // To accept a run is to treat it as the first. Nothing else lowers a standard.
  start = if @accepts { Baseline.empty() } else { before }
  tracked = tracking.track(start, @project, @coverage, @stated_moves)
  involved = tracking.involved_folders(start, @project, @coverage)
  files = @settle_if_harmless(tracked.files, start.standards, involved)
  proof tracking.settled_files_are_accounted_for(files, tracked.files, start, @project, @coverage)
  folders = totals(files)
  proof tracking.exclusions_are_left_out(folders, files, @project)
  slipped_count = count_slipped(folders, before.standards)
  deleted = tracked.no_longer_listed
  unmeasured = tracked.unmeasured

  // Saving all of such a run would forget the old file, and could raise the new folder's standard
  // for good, before the user has had a chance to state the move.
  gained_unmeasured =
    unmeasured.any(path => not start.unmeasured.has(path) and not @project.excludes_file(path))
  prove every path in unmeasured { @project.files.has(path) and not start.files.has(path) }
  prove not gained_unmeasured or lists_new_file(start, @project)
  suspects_move = slipped_count > 0
    and (@may_have_missed_move(start, files, deleted, gained_unmeasured)
      or @may_have_guessed_wrong(start, files, deleted, folders, gained_unmeasured))

  // An uncertain folder may get its first standard, but can't raise one.
  uncertain = tracking.uncertain_folders(files, @project, @coverage)
  earned =
    folders.filter((folder, _) => not (uncertain.has(folder) and start.standards.has(folder)))
  judged = if suspects_move {
    prove identical(files, tracked.files)
    proof tracking.new_files_are_involved(tracked.files, start, @project, @coverage)
    Baseline { ..update_except(involved, start, files, earned), pending: tracked.new_files }
  } else {
    Baseline {
      standards: raise(start.standards, earned),
      files: tracking.known_files(files),
      unmeasured,
      deleted: Map(),
      pending: Map(),
    }
  }

  prove every folder: Text {
    earned.get(folder)
      == if uncertain.has(folder) and start.standards.has(folder) {
        none
      } else {
        folders.get(folder)
      }
  }

  prove every folder: Text {
    judged.standards.get(folder) == better(
      start.standards.get(folder),
      if suspects_move and involved.has(folder) { none } else { earned.get(folder) },
    )
  }

  prove if suspects_move { not @accepts }

  // A doubtful move isn't saved, so each file's past stays at its old path too.
  followed = History.saved_in(start).following(files)
  var remembered = if suspects_move { History.saved_in(start) } else { copy followed }
  good = folders.filter((folder, now) => {
    compare(now, judged.standards.get(folder)) == :held
      and not (suspects_move and involved.has(folder))
  })

  remembered.record(Set.of(good.keys()), files)
  next = remembered.save_in(judged)

  proof tracking.recorded_files_are_remembered(files, next, start, @project, @coverage)
  Judgment {
    files,
    deleted,
    folders,
    standards: before.standards,
    slipped_count,
    suspects_move,
    history: followed,
    next,
  }
}

// Saves the standards of the folders that aren't held back, and the files that count in them. The
// baseline's other files change only their sizes.
fn update_except(
  held_back: Set<Text>,
  before: Baseline,
  files: [TrackedFile],
  earned: Folders,
) -> Baseline {
  proved require files.all_distinct(file => file.path)
  claim has_same_paths(result, before)
  claim never_lower(before.standards, result.standards)
  claim every folder: Text {
    result.standards.get(folder) == better(
      before.standards.get(folder),
      if held_back.has(folder) { none } else { earned.get(folder) },
    )
  }

  claim every file in files {
    is_saved_unless_held(file, result.files, before.files, held_back)
  }

  claim every path: Text {
    result.files.get(path) == before.files.get(path) or any file in files { file.path == path }
  }

  var known = copy before.files
  for at, file in files {
    invariant every path: Text { known.has(path) == before.files.has(path) }
    invariant every path: Text {
      known.get(path) == before.files.get(path) or any done in files[..at] { done.path == path }
    }

    invariant every done in files[..at] {
      is_saved_unless_held(done, known, before.files, held_back)
    }

    edit record = known.get(file.path) else continue
    if file.is_excluded or held_back.has(file.folder()) {
      record.lines = file.known.lines
    } else {
      record = file.known
    }
  }

  others = earned.filter((folder, _) => not held_back.has(folder))
  Baseline { ..before, standards: raise(before.standards, others), files: known }
}

spec fn is_saved_unless_held(
  file: TrackedFile,
  after: Map<Text, KnownFile>,
  before: Map<Text, KnownFile>,
  held_back: Set<Text>,
) -> Bool {
  after.get(file.path)
    == if file.is_excluded or held_back.has(file.folder()) or not before.has(file.path) {
      resized(before.get(file.path), file)
    } else {
      file.known
    }
}

spec fn resized(record: KnownFile?, file: TrackedFile) -> KnownFile? {
  KnownFile { ..(try record), lines: file.known.lines }
}

spec fn has_same_paths(one: Baseline, other: Baseline) -> Bool {
  identical(one.unmeasured, other.unmeasured)
    and every path: Text { one.files.has(path) == other.files.has(path) }
}

// One of the baseline's files has left the list, and a file that it lacks has joined. Neither is
// excluded.
spec fn loses_and_gains(before: Baseline, project: Project, files: [TrackedFile]) -> Bool {
  (any path, _ in before.files { project.has_lost(path) })
    and ((any file in files { not before.files.has(file.path) and not file.is_excluded })
      or lists_new_file(before, project))
}

spec fn lists_new_file(before: Baseline, project: Project) -> Bool {
  any path in project.files {
    not before.files.has(path)
      and not before.unmeasured.has(path)
      and not project.has_excluded_file(path)
  }
}

fn Run.may_have_missed_move(
  self,
  before: Baseline,
  files: [TrackedFile],
  deleted: [Text],
  gained_unmeasured: Bool,
) -> Bool {
  proved require not gained_unmeasured or lists_new_file(before, @project)
  proved require accounts_for(files, before, @project, @coverage)
  proved require are_deleted(deleted, before.files, @project, files)
  claim if result {
    not deleted.is_empty() and loses_and_gains(before, @project, files)
  }

  not deleted.is_empty()
    and (gained_unmeasured
      or files.any(
        file => not file.is_excluded and not before.files.has(file.moved_from else file.path)
      ))
}

// Whether a folder has slipped that might not have, had its files been paired in another way.
fn Run.may_have_guessed_wrong(
  self,
  before: Baseline,
  files: [TrackedFile],
  deleted: [Text],
  folders: Folders,
  gained_unmeasured: Bool,
) -> Bool {
  proved require accounts_for(files, before, @project, @coverage)
  claim if result { has_move(files) and loses_and_gains(before, @project, files) }

  in_doubt = tracking.folders_in_doubt(
    before.files, @project, files, deleted, @stated_moves, gained_unmeasured,
  )
  count_slipped(folders.filter((folder, _) => in_doubt.has(folder)), before.standards) > 0
}

// Moved files start to count in their new folders only if the run passes both ways. A move waits
// only for those that it shares a folder with.
fn Run.settle_if_harmless(
  self,
  files: List<TrackedFile>,
  standards: Folders,
  involved: Set<Text>,
) -> List<TrackedFile> {
  // So a move neither fails a run nor hides a drop.
  claim meets(totals(result), standards) == meets(totals(files), standards)
  claim meets(totals(result), standards) or identical(result, files)
  claim are_same_or_settled(result, files)

  if count_slipped(totals(files), standards) > 0 { return files }
  waiting = @waiting_folders(files, standards, involved)
  settled = files.map(file => {
    if file.crossed_folders().any(folder => waiting.has(folder)) { file } else { file.settled() }
  })

  if count_slipped(totals(settled), standards) > 0 {
    panic("each folder has its total from before all the moves, or from after them all")
  }

  settled
}

// Returns the folders that no file may leave or join in this run, which has passed.
fn Run.waiting_folders(
  self,
  files: [TrackedFile],
  standards: Folders,
  involved: Set<Text>,
) -> Set<Text> {
  moved = files.map(file => file.settled())
  settled = totals(moved)

  // While a folder's real total isn't known, nor is whether it can do with a file or without it.
  uncertain = tracking.uncertain_folders(files, @project, @coverage)
    .union(tracking.uncertain_folders(moved, @project, @coverage))
    .keys()
  stated = Set.of(@stated_moves)
  if not files.any(file => file.made_one_of(stated)) {
    return with_tied_folders(slipped_folders(settled, standards) + uncertain, files, standards)
  }

  // This run may already have failed without --moved, and raised the folders that aren't involved.
  // To end with the same standards either way, they mustn't fall or be emptied.
  others = totals(files).filter((folder, _) => not involved.has(folder))
  raised = raise(standards, others)
  emptied = others.keys().filter(folder => not settled.has(folder))
  with_tied_folders(slipped_folders(settled, raised) + emptied + uncertain, files, raised)
}

pub fn slipped_folders(folders: Folders, standards: Folders) -> List<Text> {
  folders.filter((folder, now) => compare(now, standards.get(folder)) == :slipped).keys()
}

// Returns those of the folders that have a standard and a move, and any other such folder that a
// chain of moves ties to them. Settling just some of a folder's moves could raise its standard to a
// share that it never had.
fn with_tied_folders(
  take pending: List<Text>,
  files: [TrackedFile],
  standards: Folders,
) -> Set<Text> {
  var tied = Map<Text, Set<Text>>()
  for file in files {
    crossed = file.crossed_folders().filter(folder => standards.has(folder))
    for folder in crossed { tied.get_or_insert(folder, Set()).extend(crossed) }
  }

  var waiting = Set<Text>()
  while pending.pop() is some(folder) {
    if tied.get(folder) is some(others) and waiting.add(folder) { pending.append(others.keys()) }
  }

  waiting
}

pub type Verdict = pass | slipped(Int) | accepted(Int) | rejected(Int) | nothing_measured

// Returns why the reports can't be trusted to set a standard, if they can't.
pub fn incompleteness(coverage: Coverage, project: Project, rejected_count: Int) -> Verdict? {
  claim if rejected_count > 0 { result is some(:rejected(_)) }

  if rejected_count > 0 { return :rejected(rejected_count) }
  if coverage.files.all((path, lines) => lines.measured.is_empty() or project.excludes_file(path)) {
    return :nothing_measured
  }

  none
}

pub fn Run.verdict(self, judgment: Judgment) -> Verdict {
  claim (result == :pass) == (judgment.slipped_count == 0)
  claim result == :pass or if @accepts { result is :accepted(_) } else { result is :slipped(_) }

  count = judgment.slipped_count
  if count == 0 { :pass } else if @accepts { :accepted(count) } else { :slipped(count) }
}
