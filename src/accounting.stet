// What it means for a run to have accounted for every file. These are the terms of the claims in
// tracking.stet and ratchet.stet, and none of them is ever run.
import ./baseline { Baseline, KnownFile }
import ./coverage { Coverage }
import ./new_files { has_new_file_sizes }
import ./paths
import ./project { Project }
import ./tracked_file { TrackedFile }

// Each listed file that has lines is tracked once and rightly. No unlisted file is.
pub spec fn accounts_for(
  files: [TrackedFile],
  before: Baseline,
  project: Project,
  coverage: Coverage,
) -> Bool {
  (every file in files {
    project.files.has(file.path)
      and has_right_counts(file, before, project, coverage)
      and is_in_right_folder(file, before.files, project)
      and is_rightly_excluded(file, project)
  })
    and (every path in project.files {
      if has_lines(path, before, project, coverage) {
        any file in files { file.path == path }
      }
    })
    and files.all_distinct(file => file.path)
}

// The file was measured before, or is now and isn't excluded.
pub spec fn has_lines(path: Str, before: Baseline, project: Project, coverage: Coverage) -> Bool {
  (coverage.measured_count(path) > 0 and not project.has_excluded_file(path))
    or before.size_of(path) is not none
}

// A file has the lines that the reports measure and cover in it. If they measure none, it has the
// lines that it had, with none covered. So does one that's excluded.
pub spec fn has_right_counts(
  file: TrackedFile,
  before: Baseline,
  project: Project,
  coverage: Coverage,
) -> Bool {
  if coverage.measured_count(file.path) > 0 and not file.is_excluded() {
    file.is_reported
      and file.covered == coverage.covered_count(file.path)
      and file.lines == coverage.measured_count(file.path)
  } else {
    file.covered == 0
      and has_last_size(file, before, project)
      and (file.lines == 0 or not file.is_reported)
  }
}

// That's the size at its own path. Failing that, it's the size of a file that it's taken to be.
spec fn has_last_size(file: TrackedFile, before: Baseline, project: Project) -> Bool {
  if before.size_of(file.path) is some(size) { return file.lines == size }
  file.lines == (before.files.get(file.moved_from else file.path)?.lines else 0)
    or any path, known in before.pending { project.has_lost(path) and file.lines == known.lines }
}

// A file counts in its own folder, or where it did.
pub spec fn is_in_right_folder(
  file: TrackedFile,
  before: Map<Text, KnownFile>,
  project: Project,
) -> Bool {
  (if file.moved_from is some(from) { could_move(from, file.path, before, project) })
    and (file.placement is not :waiting(_) or counts_where_it_did(file, before, project))
}

// A file can only move from a path that left the list, to one that the baseline lacks, and neither
// of them is excluded.
pub spec fn could_move(from: Str, to: Str, before: Map<Text, KnownFile>, project: Project) -> Bool {
  before.has(from)
    and project.has_lost(from)
    and not before.has(to)
    and not project.has_excluded_file(to)
}

// A file counts where the baseline counts it, unless that folder is excluded. A new file counts in
// its own folder, or in one that has been emptied.
pub spec fn counts_where_it_did(
  file: TrackedFile,
  before: Map<Text, KnownFile>,
  project: Project,
) -> Bool {
  if file.is_excluded() { return true }
  old_path = file.moved_from else file.path
  if not before.has(old_path) {
    :waiting(old_folder) = file.placement else return true
    return is_emptied(old_folder, before, project)
  }

  recorded = before.get(old_path)?.counted_in else paths.parent(old_path)
  (if file.placement is :waiting(old_folder) { old_folder } else { paths.parent(file.path) })
    == if project.has_excluded(recorded) { paths.parent(old_path) } else { recorded }
}

// One of the baseline's files has left the folder, and no listed file lies in it or below it.
pub spec fn is_emptied(folder: Str, before: Map<Text, KnownFile>, project: Project) -> Bool {
  (any path, _ in before {
    project.has_lost(path) and paths.holds(folder, paths.parent(path))
  }) and every path in project.files { not paths.holds(folder, paths.parent(path)) }
}

// A file is excluded if it lies in an excluded folder, and a move is suspended if it came from one.
pub spec fn is_rightly_excluded(file: TrackedFile, project: Project) -> Bool {
  file.is_excluded() == project.has_excluded(paths.parent(file.path))
    and (if file.placement is :waiting(old_folder) { not project.has_excluded(old_folder) })
    and (if file.placement is :suspended(old_folder) { project.has_excluded(old_folder) })
}

pub spec fn is_known_or_new(
  file: TrackedFile,
  before: Baseline,
  project: Project,
  coverage: Coverage,
) -> Bool {
  file.is_excluded()
    or before.files.has(file.moved_from else file.path)
    or is_new(file.path, before, project, coverage)
}

// The listed file isn't excluded, and is new to the list or to the reports.
pub spec fn is_new(path: Str, before: Baseline, project: Project, coverage: Coverage) -> Bool {
  not before.files.has(path)
    and (not before.unmeasured.has(path) or coverage.files.has(path) or before.pending.has(path))
    and not project.has_excluded_file(path)
}

pub spec fn are_no_longer_listed(
  gone: [Text],
  before: Map<Text, KnownFile>,
  project: Project,
  files: [TrackedFile],
) -> Bool {
  every path in gone {
    before.has(path)
      and project.has_lost(path)
      and every file in files { (file.moved_from else file.path) != path }
  }
}

// Each listed file has the size that the reports measure. If they don't, or it's excluded, it keeps
// any that it had.
pub spec fn remembers(
  after: Baseline,
  before: Baseline,
  project: Project,
  coverage: Coverage,
) -> Bool {
  every path in project.files {
    if coverage.measured_count(path) > 0 and not project.has_excluded_file(path) {
      after.size_of(path) is some(size) and size == coverage.measured_count(path)
    } else {
      before.size_of(path) is none or after.size_of(path) == before.size_of(path)
    }
  }
}

pub proof fn recorded_files_are_remembered(
  files: [TrackedFile],
  after: Baseline,
  before: Baseline,
  project: Project,
  coverage: Coverage,
) {
  require accounts_for(files, before, project, coverage)
  require every file in files {
    if after.record_of(file.path) is some(record) {
      record.lines == file.lines
    } else {
      not before.files.has(file.path)
        and has_new_file_sizes(after.pending, before, project, coverage)
    }
  }

  claim remembers(after, before, project, coverage)
}
