// A run has a *doubtful move* if it fails, and might have passed had the files that left the list
// been paired in another way with those that joined it. Saving all of such a run would forget the
// old file, and could raise the new folder's standard for good, before the user has had a chance to
// state the move. So the folders that are involved are held back, and only the others are saved.
part of ratchet

fn Run.has_doubtful_move(self, before: Baseline, tracked: Tracking, folders: Folders) -> Bool {
  proved require tracked.is_right(before, @project, @coverage)
  claim if result {
    not meets(folders, before.standards)
      and (not tracked.no_longer_listed.is_empty() or has_move(tracked.files))
      and loses_and_gains(before, @project, tracked.files)
  }

  count_slipped(folders, before.standards) > 0
    and (@may_have_missed_move(before, tracked)
      or @may_have_guessed_wrong(before, tracked, folders))
}

spec fn has_move(files: [TrackedFile]) -> Bool {
  any file in files { file.moved_from is not none }
}

// One of the baseline's files has left the list, and a file that it lacks has joined. Neither is
// excluded.
spec fn loses_and_gains(before: Baseline, project: Project, files: [TrackedFile]) -> Bool {
  (any path, _ in before.files { project.has_lost(path) })
    and ((any file in files { not before.files.has(file.path) and not file.is_excluded() })
      or lists_new_file(before, project))
}

spec fn lists_new_file(before: Baseline, project: Project) -> Bool {
  any path in project.files {
    not before.files.has(path)
      and not before.unmeasured.has(path)
      and not project.has_excluded_file(path)
  }
}

// Whether one file left the list and another joined it, and neither was paired.
fn Run.may_have_missed_move(self, before: Baseline, tracked: Tracking) -> Bool {
  proved require tracked.is_right(before, @project, @coverage)
  claim if result {
    not tracked.no_longer_listed.is_empty() and loses_and_gains(before, @project, tracked.files)
  }

  not tracked.no_longer_listed.is_empty()
    and (@gains_unmeasured_file(before, tracked)
      or tracked.files.any(
        file => not file.is_excluded() and not before.files.has(file.moved_from else file.path)
      ))
}

// Whether a file that no report names has joined the list, and wasn't paired.
fn Run.gains_unmeasured_file(self, before: Baseline, tracked: Tracking) -> Bool {
  proved require tracked.is_right(before, @project, @coverage)
  claim if result { lists_new_file(before, @project) }

  tracked.unmeasured.any(
    path => not before.unmeasured.has(path) and not @project.excludes_file(path)
  )
}

// Whether a folder has slipped whose total would differ if the moves had been guessed another way.
fn Run.may_have_guessed_wrong(self, before: Baseline, tracked: Tracking, folders: Folders) -> Bool {
  proved require tracked.is_right(before, @project, @coverage)
  claim if result {
    has_move(tracked.files) and loses_and_gains(before, @project, tracked.files)
  }

  guessed = @folders_that_rest_on_guesses(before, tracked)
  count_slipped(folders.filter((folder, _) => guessed.has(folder)), before.standards) > 0
}

fn Run.folders_that_rest_on_guesses(self, before: Baseline, tracked: Tracking) -> Set<Text> {
  proved require tracked.is_right(before, @project, @coverage)
  claim result.is_empty() or has_move(tracked.files)

  stated = Set.of(@stated_moves)
  joined = tracked.files.filter(
    file => not before.files.has(file.path)
      and not file.made_one_of(stated)
      and not file.is_excluded()
  )
  if joined.all(file => file.moved_from is none) { return Set() }
  left = tracked.no_longer_listed.filter_map(path => {
    Placement.of(path, before.files[path].counted_in, @project).counts_in(path)
  })

  gains_unmeasured = @gains_unmeasured_file(before, tracked)

  // One file that left and one that joined can only be paired in one way.
  if joined.size == 1 and left.is_empty() and not gains_unmeasured { return Set() }
  places = left
    + joined.filter_map(file => file.counts_in())
    + joined.map(file => "{paths.parent(file.path)}")
  var held = Map<Text, Int>()
  for place in places {
    for folder in paths.folders_holding(place) { held.increment(folder) }
  }

  // A folder that holds all of them has the same total however they're paired, unless one has no
  // lines in the reports, and so takes them from the file that it's paired with.
  is_any_missing = gains_unmeasured or joined.any(file => not file.is_reported or file.lines == 0)
  Set.of(held.filter((_, count) => is_any_missing or count < places.size).keys())
}

// The folder holds a file that left the list, joined it or is named by a report for the first time,
// or it's where one that left was counted. Excluded files don't matter.
spec fn is_involved(folder: Str, before: Baseline, project: Project, coverage: Coverage) -> Bool {
  opaque

  (any path, known in before.files {
    project.has_lost(path)
      and (paths.holds(folder, paths.parent(path))
        or (known.counted_in is some(old_folder) and paths.holds(folder, old_folder)))
  })
    or (any path in before.unmeasured {
      project.has_lost(path) and paths.holds(folder, paths.parent(path))
    })
    or any path in project.files {
      is_new(path, before, project, coverage) and paths.holds(folder, paths.parent(path))
    }
}

// Every other folder has the same total, however this run's files are paired.
fn involved_folders(before: Baseline, project: Project, coverage: Coverage) -> Set<Text> {
  claim every folder: Text {
    result.has(folder) == is_involved(folder, before, project, coverage)
  }

  lost = project.lost(before.files.keys())
  gone = before.files.filter((path, _) => lost.has(path))
  new_paths = project.included(project.files.keys().filter(path => {
    not before.files.has(path)
      and (not before.unmeasured.has(path) or coverage.files.has(path) or before.pending.has(path))
  }))

  changed = lost.union(project.lost(before.unmeasured.keys())).union(new_paths)
  prove every path in project.files {
    if is_new(path, before, project, coverage) { changed.has(path) }
  }

  prove every path in before.unmeasured {
    if project.has_lost(path) { changed.has(path) }
  }

  prove every path, known in before.files {
    if project.has_lost(path) { changed.has(path) and gone.get(path) == known }
  }

  prove every path in changed {
    if project.files.has(path) {
      is_new(path, before, project, coverage)
    } else {
      project.has_lost(path) and (before.files.has(path) or before.unmeasured.has(path))
    }
  }

  prove every folder: Text, path: Text {
    if changed.has(path) and paths.holds(folder, paths.parent(path)) {
      is_involved(folder, before, project, coverage)
    }
  }

  prove every folder: Text, path: Text {
    if gone.get(path)?.counted_in is some(old_folder) and paths.holds(folder, old_folder) {
      is_involved(folder, before, project, coverage)
    }
  }

  paths.folders_above(changed).union(old_folders(gone))
}

// Returns the folders that moved files are still counted in, and those above them.
fn old_folders(files: Map<Text, KnownFile>) -> Set<Text> {
  claim every folder: Text {
    result.has(folder) == (any _, known in files {
      known.counted_in is some(old_folder) and paths.holds(folder, old_folder)
    })
  }

  var found = Set<Text>()
  for _, known in files {
    if known.counted_in is some(old_folder) { paths.add_with_those_above(edit found, old_folder) }
  }

  found
}

// The file is excluded, or counts in a folder that's involved.
spec fn is_held_back(
  file: TrackedFile,
  before: Baseline,
  project: Project,
  coverage: Coverage,
) -> Bool {
  folder = file.counts_in() else return true
  is_involved(folder, before, project, coverage)
}

// Saves the standards of the folders that aren't involved, and the files that count in them. The
// baseline's other files change only their sizes, and new files are kept apart as pending.
fn Run.baseline_held_back(self, before: Baseline, tracked: Tracking, folders: Folders) -> Baseline {
  proved require tracked.is_right(before, @project, @coverage)
  claim has_same_paths(result, before)
  claim never_lower(before.standards, result.standards)
  claim every folder: Text {
    result.standards.get(folder)
      == if is_involved(folder, before, @project, @coverage) {
        before.standards.get(folder)
      } else {
        @earned_standard(folder, before.standards, folders, tracked.files)
      }
  }

  claim every file in tracked.files {
    if is_held_back(file, before, @project, @coverage) {
      result.record_of(file.path) == resized(before.record_of(file.path), file)
    } else {
      result.record_of(file.path) == file.record()
    }
  }

  claim every path, was in before.files {
    @project.files.has(path) or result.record_of(path) == was.without_past()
  }

  claim remembers(result, before, @project, @coverage)

  involved = involved_folders(before, @project, @coverage)
  others = folders.filter((folder, _) => not involved.has(folder))
  standards = @raise_standards(before.standards, others, tracked.files)
  files = update_except(involved, before.files, tracked.files)

  // The move isn't saved, so each file's past stays at its old path too.
  var history = History.saved_in(before)
  history.record(others, standards, tracked.files)
  next = history.save_in(Baseline { ..before, standards, files, pending: tracked.new_files })

  proof new_files_are_involved(tracked, before, @project, @coverage)
  proof recorded_files_are_remembered(tracked.files, next, before, @project, @coverage)
  next
}

// Brings each record up to date, or just its size if the file is excluded or counts in a folder
// that's held back.
fn update_except(
  held_back: Set<Text>,
  before: Map<Text, KnownFile>,
  files: [TrackedFile],
) -> Map<Text, KnownFile> {
  proved require files.all_distinct(file => file.path)
  claim every path: Text { result.has(path) == before.has(path) }
  claim every file in files { is_saved_unless_held(file, result, before, held_back) }
  claim every path: Text {
    result.get(path) == before.get(path) or any file in files { file.path == path }
  }

  var known = copy before
  for at, file in files {
    invariant every path: Text { known.has(path) == before.has(path) }
    invariant every path: Text {
      known.get(path) == before.get(path) or any done in files[..at] { done.path == path }
    }

    invariant every done in files[..at] { is_saved_unless_held(done, known, before, held_back) }

    edit record = known.get(file.path) else continue
    if file.counts_in() is some(folder) and not held_back.has(folder) {
      record = file.record()
    } else {
      record.lines = file.lines
    }
  }

  known
}

spec fn is_saved_unless_held(
  file: TrackedFile,
  after: Map<Text, KnownFile>,
  before: Map<Text, KnownFile>,
  held_back: Set<Text>,
) -> Bool {
  after.get(file.path)
    == if before.has(file.path) and file.counts_in() is some(folder) and not held_back.has(folder) {
      file.record()
    } else {
      resized(before.get(file.path), file)
    }
}

spec fn resized(record: KnownFile?, file: TrackedFile) -> KnownFile? {
  KnownFile { ..(try record), lines: file.lines }
}

spec fn has_same_paths(one: Baseline, other: Baseline) -> Bool {
  identical(one.unmeasured, other.unmeasured)
    and every path: Text { one.files.has(path) == other.files.has(path) }
}

// Until moves are settled, a path that the baseline lacks counts in a folder that's involved.
proof fn new_files_are_involved(
  tracked: Tracking,
  before: Baseline,
  project: Project,
  coverage: Coverage,
) {
  require tracked.is_right(before, project, coverage)
  claim every file in tracked.files {
    before.files.has(file.path) or is_held_back(file, before, project, coverage)
  }
}
