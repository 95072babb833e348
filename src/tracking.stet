// Follows each file from the baseline to this run, and says which folder it counts in.
import ./baseline { Baseline, KnownFile }
import ./coverage { Coverage }
import ./moves
import ./new_files {
  has_new_file_sizes, follow_pending_files, is_new_file_size, measure_new_files, measurement,
}
import ./paths
import ./project { Project }
import ./renames { Renames }
import ./tracked_file { TrackedFile, untracked }

// What has become of the project's files since the baseline.
pub data Tracking {
  files: List<TrackedFile>,         // The listed files that a report measures now, or did before.
  unmeasured: Set<Text>,            // The other listed files.
  new_files: Map<Text, KnownFile>,  // The last measurement of each that the baseline lacks.
  no_longer_listed: List<Text>,     // Files that left the list, and weren't found anywhere else.
}

// Each of the tracking's parts has what it should.
pub spec fn Tracking.is_right(
  self,
  before: Baseline,
  project: Project,
  coverage: Coverage,
) -> Bool {
  accounts_for(@files, before, project, coverage)
    and (every file in @files {
      counts_where_it_did(file, before.files, project)
        and is_known_or_new(file, before, project, coverage)
    })
    and (every path in @unmeasured { project.files.has(path) and not before.files.has(path) })
    and has_new_file_sizes(@new_files, before, project, coverage)
    and are_deleted(@no_longer_listed, before.files, project, @files)
}

// A file has the lines that the reports measure and cover in it. If they measure none, it has the
// lines that it had, with none covered. So does one that's excluded.
pub spec fn has_right_counts(
  file: TrackedFile,
  before: Baseline,
  project: Project,
  coverage: Coverage,
) -> Bool {
  if coverage.measured_count(file.path) > 0 and not file.is_excluded {
    file.is_reported
      and file.covered == coverage.covered_count(file.path)
      and file.known.lines == coverage.measured_count(file.path)
  } else {
    file.covered == 0
      and has_last_size(file, before, project)
      and (file.known.lines == 0 or not file.is_reported)
  }
}

// That's the size at its own path. Failing that, it's the size of a file that it's taken to be.
spec fn has_last_size(file: TrackedFile, before: Baseline, project: Project) -> Bool {
  if before.size_of(file.path) is some(size) { return file.known.lines == size }
  file.known.lines == (before.files.get(file.moved_from else file.path)?.lines else 0)
    or any path, known in before.pending {
      project.has_lost(path) and file.known.lines == known.lines
    }
}

// A file can only move from a path that left the list, to one that the baseline lacks, and neither
// of them is excluded.
spec fn could_move(from: Str, to: Str, before: Map<Text, KnownFile>, project: Project) -> Bool {
  before.has(from)
    and project.has_lost(from)
    and not before.has(to)
    and not project.has_excluded_file(to)
}

// A file counts in its own folder, or where it did.
pub spec fn is_in_right_folder(
  file: TrackedFile,
  before: Map<Text, KnownFile>,
  project: Project,
) -> Bool {
  (if file.moved_from is some(from) { could_move(from, file.path, before, project) })
    and (file.waits_in() is none or counts_where_it_did(file, before, project))
}

pub spec fn is_rightly_excluded(file: TrackedFile, project: Project) -> Bool {
  file.is_excluded == project.has_excluded(paths.parent(file.path))
    and file.has_excluded_home
      == project.has_excluded(file.known.counted_in else paths.parent(file.path))
}

// That's where the baseline counts it, unless that folder is excluded. A new file counts in its own
// folder, or in one that has been emptied.
pub spec fn counts_where_it_did(
  file: TrackedFile,
  before: Map<Text, KnownFile>,
  project: Project,
) -> Bool {
  if file.is_excluded { return true }
  old_path = file.moved_from else file.path
  if not before.has(old_path) {
    old_folder = file.waits_in() else return true
    return is_emptied(old_folder, before, project)
  }

  recorded = before.get(old_path)?.counted_in else paths.parent(old_path)
  (file.waits_in() else paths.parent(file.path))
    == if project.has_excluded(recorded) { paths.parent(old_path) } else { recorded }
}

// One of the baseline's files has left the folder, and no listed file lies in it or below it.
spec fn is_emptied(folder: Str, before: Map<Text, KnownFile>, project: Project) -> Bool {
  (any path, _ in before {
    project.has_lost(path) and paths.holds(folder, paths.parent(path))
  }) and every path in project.files { not paths.holds(folder, paths.parent(path)) }
}

pub spec fn is_known_or_new(
  file: TrackedFile,
  before: Baseline,
  project: Project,
  coverage: Coverage,
) -> Bool {
  file.is_excluded
    or before.files.has(file.moved_from else file.path)
    or is_new(file.path, before, project, coverage)
}

// The file was measured before, or is now and isn't excluded.
spec fn has_lines(path: Str, before: Baseline, project: Project, coverage: Coverage) -> Bool {
  (coverage.measured_count(path) > 0 and not project.has_excluded_file(path))
    or before.size_of(path) is not none
}

// Each listed file that has lines is tracked once and rightly. No unlisted file is.
pub spec fn accounts_for(
  files: [TrackedFile],
  before: Baseline,
  project: Project,
  coverage: Coverage,
) -> Bool {
  (every file in files {
    project.files.has(file.path)
      and has_right_counts(file, before, project, coverage)
      and is_in_right_folder(file, before.files, project)
      and is_rightly_excluded(file, project)
  })
    and (every path in project.files {
      if has_lines(path, before, project, coverage) {
        any file in files { file.path == path }
      }
    })
    and files.all_distinct(file => file.path)
}

// A file that has moved goes on counting in the folder that it counted in before, and a new file in
// a renamed folder counts with those. One that's excluded keeps the record that it had, whatever
// the reports say. The files are in the order of their paths.
pub fn track(
  before: Baseline,
  project: Project,
  coverage: Coverage,
  stated_moves: [(Text, Text)],
) -> Tracking {
  claim result.is_right(before, project, coverage)

  var new_files = measure_new_files(before, project, coverage)
  follow_pending_files(edit new_files, before, project)
  old_paths = find_moves(before, project, new_files, stated_moves)
  renamed = renames.find(old_paths, emptied_folders(before.files, project), before.standards)
  var tracked = List<TrackedFile>()
  listed = project.files.keys().sorted()
  prove listed.all_distinct(path => path)
  for at, path in listed {
    invariant every file in tracked { listed[..at].has(file.path) }
    invariant every file in tracked { has_right_counts(file, before, project, coverage) }
    invariant every file in tracked { is_in_right_folder(file, before.files, project) }
    invariant every file in tracked { is_rightly_excluded(file, project) }
    invariant every done in listed[..at] {
      if has_lines(done, before, project, coverage) {
        any file in tracked { file.path == done }
      }
    }

    invariant every file in tracked { counts_where_it_did(file, before.files, project) }
    invariant every file in tracked { is_known_or_new(file, before, project, coverage) }
    invariant tracked.all_distinct(file => file.path)

    found = track_file(path, old_paths.get(path), renamed, new_files, before, project, coverage)
    if found is some(file) { tracked.push(file) }
  }

  unmeasured = untracked(project.files, tracked)
  no_longer_listed = deleted(before.files, project, tracked)
  Tracking { files: tracked, unmeasured, new_files, no_longer_listed }
}

// Returns none for a listed file that has no record, and is excluded or named by no report.
fn track_file(
  path: Str,
  moved_from: Text?,
  renamed: Renames,
  new_files: Map<Text, KnownFile>,
  before: Baseline,
  project: Project,
  coverage: Coverage,
) -> TrackedFile? {
  proved require if moved_from is some(from) { could_move(from, path, before.files, project) }
  proved require every folder in renamed.emptied { is_emptied(folder, before.files, project) }
  proved require is_new_file_size(new_files.get(path)?.lines, path, before, project, coverage)
  claim if result is some(file) {
    file.path == path
      and has_right_counts(file, before, project, coverage)
      and is_in_right_folder(file, before.files, project)
      and is_rightly_excluded(file, project)
      and counts_where_it_did(file, before.files, project)
      and is_known_or_new(file, before, project, coverage)
  }

  claim if result is none { not has_lines(path, before, project, coverage) }

  old_path = moved_from else path
  was = before.files.get(old_path)
  is_excluded = project.excludes_file(path)
  folder = if moved_from is not none {
    included_home(old_path, was, project)
  } else if was is none and not is_excluded and renamed.old_folder(path) is some(old_folder) {
    old_folder
  } else {
    home(path, was)
  }

  counted_in: Text? = if folder == paths.parent(path) { none } else { folder }
  has_excluded_home = project.excludes(folder)
  last_measured: read KnownFile? = new_files.get(path) else before.files.get(old_path)

  // A report that names a file and gives it no lines has lost it as surely as one that doesn't.
  if not is_excluded
      and coverage.files.get(path) is some(lines)
      and (last_measured is none or not lines.measured.is_empty()) {
    return TrackedFile {
      path,
      moved_from,
      is_excluded,
      has_excluded_home,
      is_reported: true,
      covered: lines.ran.size,
      known: KnownFile { ..measurement(lines), counted_in },
    }
  }

  // No report ran its lines. Leaving them out would let a lost report pass for progress.
  last_seen = try last_measured
  TrackedFile {
    path,
    moved_from,
    is_excluded,
    has_excluded_home,
    is_reported: false,
    covered: 0,
    known: KnownFile { ..last_seen, counted_in, was: none },
  }
}

// The folder that the baseline counts a file in.
pub fn home(path: Str, known: KnownFile?) -> Text { known?.counted_in else "{paths.parent(path)}" }

// The folder that a file which isn't excluded would count in, if it were still at this path.
pub fn included_home(path: Str, known: KnownFile?, project: Project) -> Text {
  folder = home(path, known)
  if project.excludes(folder) { paths.parent(path) } else { folder }
}

fn emptied_folders(before: Map<Text, KnownFile>, project: Project) -> Set<Text> {
  claim every folder in result { is_emptied(folder, before, project) }

  lost = project.lost(before.keys())
  if lost.is_empty() { return Set() }
  paths.folders_above(lost).difference(paths.folders_above(project.files))
}

fn find_moves(
  before: Baseline,
  project: Project,
  new_files: Map<Text, KnownFile>,
  stated: [(Text, Text)],
) -> Map<Text, Text> {
  claim every to, from in result { could_move(from, to, before.files, project) }

  origins = moves.origins_among(before.files, project)
  moves.find(origins, moves.destinations_in(before, project, new_files), stated)
}

// Each listed file has the size that the reports measure. If they don't, or it's excluded, it keeps
// any that it had.
pub spec fn remembers(
  after: Baseline,
  before: Baseline,
  project: Project,
  coverage: Coverage,
) -> Bool {
  every path in project.files {
    if coverage.measured_count(path) > 0 and not project.has_excluded_file(path) {
      after.size_of(path) is some(size) and size == coverage.measured_count(path)
    } else {
      before.size_of(path) is none or after.size_of(path) == before.size_of(path)
    }
  }
}

pub proof fn recorded_files_are_remembered(
  files: [TrackedFile],
  after: Baseline,
  before: Baseline,
  project: Project,
  coverage: Coverage,
) {
  require accounts_for(files, before, project, coverage)
  require every file in files {
    if after.record_of(file.path) is some(record) {
      record.lines == file.known.lines
    } else {
      not before.files.has(file.path)
        and has_new_file_sizes(after.pending, before, project, coverage)
    }
  }

  claim remembers(after, before, project, coverage)
}

// Returns what the next baseline says about the files.
pub fn known_files(files: [TrackedFile]) -> Map<Text, KnownFile> {
  claim every file in files { result.has(file.path) }
  claim every path, known in result {
    any file in files { file.path == path and file.known == known }
  }

  Map.of(files, file => (file.path, file.known))
}

pub spec fn are_deleted(
  gone: [Text],
  before: Map<Text, KnownFile>,
  project: Project,
  files: [TrackedFile],
) -> Bool {
  every path in gone {
    before.has(path)
      and project.has_lost(path)
      and every file in files { (file.moved_from else file.path) != path }
  }
}

// Returns the baseline's files that left the list, unless they're excluded or were followed.
fn deleted(before: Map<Text, KnownFile>, project: Project, files: [TrackedFile]) -> List<Text> {
  claim are_deleted(result, before, project, files)

  continued = Set.of(files.map(file => file.moved_from else file.path))
  project.lost(before.keys()).keys().filter(path => not continued.has(path))
}

// The listed file isn't excluded, and is new to the list or to the reports.
pub spec fn is_new(path: Str, before: Baseline, project: Project, coverage: Coverage) -> Bool {
  not before.files.has(path)
    and (not before.unmeasured.has(path) or coverage.files.has(path) or before.pending.has(path))
    and not project.has_excluded_file(path)
}
