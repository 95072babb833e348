// Follows each file from the baseline to this run, and says which folder it counts in.
import ./accounting {
  accounts_for, are_no_longer_listed, could_move, counts_where_it_did, has_lines, has_right_counts,
  is_emptied, is_in_right_folder, is_known_or_new, is_rightly_excluded,
}
import ./baseline { Baseline, KnownFile }
import ./coverage { Coverage, FileLines }
import ./moves
import ./new_files { follow_pending_files, has_new_file_sizes, measure_new_files, measurement }
import ./paths
import ./placement { Placement }
import ./project { Project }
import ./renames { Renames }
import ./tracked_file { TrackedFile, untracked }

// What has become of the project's files since the baseline.
pub data Tracking {
  files: List<TrackedFile>,         // The listed files that a report measures now, or did before.
  unmeasured: Set<Text>,            // The other listed files.
  new_files: Map<Text, KnownFile>,  // The last measurement of each that the baseline lacks.
  no_longer_listed: List<Text>,     // Files that left the list, and weren't found anywhere else.
}

// Each of the tracking's parts has what it should.
pub spec fn Tracking.is_right(
  self,
  before: Baseline,
  project: Project,
  coverage: Coverage,
) -> Bool {
  accounts_for(@files, before, project, coverage)
    and (every file in @files {
      counts_where_it_did(file, before.files, project)
        and is_known_or_new(file, before, project, coverage)
    })
    and (every path in @unmeasured { project.files.has(path) and not before.files.has(path) })
    and has_new_file_sizes(@new_files, before, project, coverage)
    and are_no_longer_listed(@no_longer_listed, before.files, project, @files)
}

// A file that has moved goes on counting in the folder that it counted in before, and a new file in
// a renamed folder counts with those. One that's excluded keeps the record that it had, whatever
// the reports say. The files are in the order of their paths.
pub fn track(
  before: Baseline,
  project: Project,
  coverage: Coverage,
  stated_moves: [(Text, Text)],
) -> Tracking {
  claim result.is_right(before, project, coverage)

  var new_files = measure_new_files(before, project, coverage)
  follow_pending_files(edit new_files, before, project)
  old_paths = find_moves(before, project, new_files, stated_moves)
  renamed = renames.find(old_paths, emptied_folders(before.files, project), before.standards)
  files = Tracker { before, project, coverage, new_files, old_paths, renamed }.track_files()
  unmeasured = untracked(project.files, files)
  no_longer_listed = find_no_longer_listed(before.files, project, files)
  Tracking { files, unmeasured, new_files, no_longer_listed }
}

// All that it takes to track a file, once the moves and the renamed folders have been guessed.
type Tracker {
  before: read Baseline,
  project: read Project,
  coverage: read Coverage,
  new_files: read Map<Text, KnownFile>,
  old_paths: Map<Text, Text>,  // By each moved file's new path.
  renamed: Renames,
}
  claim has_new_file_sizes(@new_files, @before, @project, @coverage)
  claim every to, from in @old_paths { could_move(from, to, @before.files, @project) }
  claim every folder in @renamed.emptied { is_emptied(folder, @before.files, @project) }

spec fn Tracker.has_tracked(self, file: TrackedFile) -> Bool {
  has_right_counts(file, @before, @project, @coverage)
    and is_in_right_folder(file, @before.files, @project)
    and is_rightly_excluded(file, @project)
    and counts_where_it_did(file, @before.files, @project)
    and is_known_or_new(file, @before, @project, @coverage)
}

fn Tracker.track_files(self) -> List<TrackedFile> {
  claim accounts_for(result, @before, @project, @coverage)
  claim every file in result { @has_tracked(file) }

  var files = List<TrackedFile>()
  listed = @project.files.keys().sorted()
  prove listed.all_distinct(path => path)
  for at, path in listed {
    invariant every file in files { listed[..at].has(file.path) and @has_tracked(file) }
    invariant every done in listed[..at] {
      if has_lines(done, @before, @project, @coverage) {
        any file in files { file.path == done }
      }
    }

    if @track_file(path) is some(file) { files.push(file) }
  }

  files
}

// Returns none for a listed file that has never been measured, and is excluded or named by no
// report.
fn Tracker.track_file(self, path: Str) -> TrackedFile? {
  proved require @project.files.has(path)
  claim if result is some(file) { file.path == path and @has_tracked(file) }
  claim if result is none { not has_lines(path, @before, @project, @coverage) }

  moved_from = @old_paths.get(path)
  last_measured: read KnownFile? = @new_files.get(path) else @before.files.get(moved_from else path)

  // A report that names a file and gives it no lines has lost it as surely as one that doesn't.
  reported: read FileLines? = if @coverage.files.get(path) is some(lines)
      and not @project.excludes_file(path)
      and (last_measured is none or not lines.measured.is_empty()) {
    lines
  } else {
    none
  }

  // A lost file keeps its lines. Leaving them out would let a lost report pass for progress.
  measured = if reported is some(lines) { measurement(lines) } else { try last_measured }
  TrackedFile {
    path,
    moved_from,
    placement: Placement.of(path, @counted_in(path), @project),
    is_reported: reported is not none,
    covered: if reported is some(lines) { lines.ran.size } else { 0 },
    lines: measured.lines,
    fingerprint: measured.fingerprint,
  }
}

// Returns the folder that the file counted in until now, or none if that's just where it lies. For
// a new file in a renamed folder, it's the one that the file would have moved from.
fn Tracker.counted_in(self, path: Str) -> Text? {
  if @old_paths.get(path) is some(from) {
    return Placement.of(from, @before.files[from].counted_in, @project).counts_in(from)
  }

  if @before.files.get(path) is some(known) { return known.counted_in }
  if @project.excludes_file(path) { none } else { @renamed.old_folder(path) }
}

fn emptied_folders(before: Map<Text, KnownFile>, project: Project) -> Set<Text> {
  claim every folder in result { is_emptied(folder, before, project) }

  lost = project.lost(before.keys())
  if lost.is_empty() { return Set() }
  paths.folders_above(lost).difference(paths.folders_above(project.files))
}

fn find_moves(
  before: Baseline,
  project: Project,
  new_files: Map<Text, KnownFile>,
  stated: [(Text, Text)],
) -> Map<Text, Text> {
  claim every to, from in result { could_move(from, to, before.files, project) }

  origins = moves.origins_among(before.files, project)
  moves.find(origins, moves.destinations_in(before, project, new_files), stated)
}

// Returns the baseline's files that left the list, unless they're excluded or were followed.
fn find_no_longer_listed(
  before: Map<Text, KnownFile>,
  project: Project,
  files: [TrackedFile],
) -> List<Text> {
  claim are_no_longer_listed(result, before, project, files)

  continued = Set.of(files.map(file => file.moved_from else file.path))
  project.lost(before.keys()).keys().filter(path => not continued.has(path))
}
