// Follows each file from the baseline to this run, and says which folder it counts in.
import ./accounting {
  accounts_for, are_deleted, could_move, counts_where_it_did, has_lines, has_right_counts,
  is_emptied, is_in_right_folder, is_known_or_new, is_rightly_excluded,
}
import ./baseline { Baseline, KnownFile }
import ./coverage { Coverage, FileLines }
import ./moves
import ./new_files {
  has_new_file_sizes, follow_pending_files, is_new_file_size, measure_new_files, measurement,
}
import ./paths
import ./placement { Placement }
import ./project { Project }
import ./renames { Renames }
import ./tracked_file { TrackedFile, untracked }

// What has become of the project's files since the baseline.
pub data Tracking {
  files: List<TrackedFile>,         // The listed files that a report measures now, or did before.
  unmeasured: Set<Text>,            // The other listed files.
  new_files: Map<Text, KnownFile>,  // The last measurement of each that the baseline lacks.
  no_longer_listed: List<Text>,     // Files that left the list, and weren't found anywhere else.
}

// Each of the tracking's parts has what it should.
pub spec fn Tracking.is_right(
  self,
  before: Baseline,
  project: Project,
  coverage: Coverage,
) -> Bool {
  accounts_for(@files, before, project, coverage)
    and (every file in @files {
      counts_where_it_did(file, before.files, project)
        and is_known_or_new(file, before, project, coverage)
    })
    and (every path in @unmeasured { project.files.has(path) and not before.files.has(path) })
    and has_new_file_sizes(@new_files, before, project, coverage)
    and are_deleted(@no_longer_listed, before.files, project, @files)
}

// A file that has moved goes on counting in the folder that it counted in before, and a new file in
// a renamed folder counts with those. One that's excluded keeps the record that it had, whatever
// the reports say. The files are in the order of their paths.
pub fn track(
  before: Baseline,
  project: Project,
  coverage: Coverage,
  stated_moves: [(Text, Text)],
) -> Tracking {
  claim result.is_right(before, project, coverage)

  var new_files = measure_new_files(before, project, coverage)
  follow_pending_files(edit new_files, before, project)
  old_paths = find_moves(before, project, new_files, stated_moves)
  renamed = renames.find(old_paths, emptied_folders(before.files, project), before.standards)
  var tracked = List<TrackedFile>()
  listed = project.files.keys().sorted()
  prove listed.all_distinct(path => path)
  for at, path in listed {
    invariant every file in tracked { listed[..at].has(file.path) }
    invariant every file in tracked { has_right_counts(file, before, project, coverage) }
    invariant every file in tracked { is_in_right_folder(file, before.files, project) }
    invariant every file in tracked { is_rightly_excluded(file, project) }
    invariant every done in listed[..at] {
      if has_lines(done, before, project, coverage) {
        any file in tracked { file.path == done }
      }
    }

    invariant every file in tracked { counts_where_it_did(file, before.files, project) }
    invariant every file in tracked { is_known_or_new(file, before, project, coverage) }
    invariant tracked.all_distinct(file => file.path)

    found = track_file(path, old_paths.get(path), renamed, new_files, before, project, coverage)
    if found is some(file) { tracked.push(file) }
  }

  unmeasured = untracked(project.files, tracked)
  no_longer_listed = deleted(before.files, project, tracked)
  Tracking { files: tracked, unmeasured, new_files, no_longer_listed }
}

// Returns none for a listed file that has no record, and is excluded or named by no report.
fn track_file(
  path: Str,
  moved_from: Text?,
  renamed: Renames,
  new_files: Map<Text, KnownFile>,
  before: Baseline,
  project: Project,
  coverage: Coverage,
) -> TrackedFile? {
  proved require if moved_from is some(from) { could_move(from, path, before.files, project) }
  proved require every folder in renamed.emptied { is_emptied(folder, before.files, project) }
  proved require is_new_file_size(new_files.get(path)?.lines, path, before, project, coverage)
  claim if result is some(file) {
    file.path == path
      and has_right_counts(file, before, project, coverage)
      and is_in_right_folder(file, before.files, project)
      and is_rightly_excluded(file, project)
      and counts_where_it_did(file, before.files, project)
      and is_known_or_new(file, before, project, coverage)
  }

  claim if result is none { not has_lines(path, before, project, coverage) }

  last_measured: read KnownFile? = new_files.get(path) else before.files.get(moved_from else path)

  // A report that names a file and gives it no lines has lost it as surely as one that doesn't.
  reported: read FileLines? = if coverage.files.get(path) is some(lines)
      and not project.excludes_file(path)
      and (last_measured is none or not lines.measured.is_empty()) {
    lines
  } else {
    none
  }

  // A lost file keeps its lines. Leaving them out would let a lost report pass for progress.
  measured = if reported is some(lines) { measurement(lines) } else { try last_measured }
  counted_in: Text? = if moved_from is some(from) {
    Placement.of(from, before.files[from].counted_in, project).counts_in(from)
  } else if before.files.get(path) is some(known) {
    known.counted_in
  } else if project.excludes_file(path) {
    none
  } else {
    renamed.old_folder(path)
  }

  TrackedFile {
    path,
    moved_from,
    placement: Placement.of(path, counted_in, project),
    is_reported: reported is not none,
    covered: if reported is some(lines) { lines.ran.size } else { 0 },
    lines: measured.lines,
    fingerprint: measured.fingerprint,
  }
}

fn emptied_folders(before: Map<Text, KnownFile>, project: Project) -> Set<Text> {
  claim every folder in result { is_emptied(folder, before, project) }

  lost = project.lost(before.keys())
  if lost.is_empty() { return Set() }
  paths.folders_above(lost).difference(paths.folders_above(project.files))
}

fn find_moves(
  before: Baseline,
  project: Project,
  new_files: Map<Text, KnownFile>,
  stated: [(Text, Text)],
) -> Map<Text, Text> {
  claim every to, from in result { could_move(from, to, before.files, project) }

  origins = moves.origins_among(before.files, project)
  moves.find(origins, moves.destinations_in(before, project, new_files), stated)
}

// Returns what the next baseline says about the files.
pub fn known_files(files: [TrackedFile]) -> Map<Text, KnownFile> {
  claim every file in files { result.has(file.path) }
  claim every path, known in result {
    any file in files { file.path == path and file.record() == known }
  }

  Map.of(files, file => (file.path, file.record()))
}

// Returns the baseline's files that left the list, unless they're excluded or were followed.
fn deleted(before: Map<Text, KnownFile>, project: Project, files: [TrackedFile]) -> List<Text> {
  claim are_deleted(result, before, project, files)

  continued = Set.of(files.map(file => file.moved_from else file.path))
  project.lost(before.keys()).keys().filter(path => not continued.has(path))
}
