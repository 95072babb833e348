// A *new file* is a listed one that the baseline has no record of. A run with a doubtful move adds
// no record, and saves such a file's size in the baseline's `pending` instead.
import ./baseline { Baseline, KnownFile }
import ./coverage { Coverage, FileLines }
import ./moves
import ./project { Project }

pub spec fn is_new_file_size(
  size: u32?,
  path: Str,
  before: Baseline,
  project: Project,
  coverage: Coverage,
) -> Bool {
  if before.files.has(path) { return size is none }
  if coverage.measured_count(path) > 0 and not project.has_excluded_file(path) {
    return size is some(lines) and lines == coverage.measured_count(path)
  }

  if before.pending.has(path) { return size == before.size_of(path) }
  size is none
    or (not before.unmeasured.has(path)
      and any from, known in before.pending { project.has_lost(from) and size == known.lines })
}

pub spec fn has_new_file_sizes(
  found: Map<Text, KnownFile>,
  before: Baseline,
  project: Project,
  coverage: Coverage,
) -> Bool {
  every path in project.files {
    is_new_file_size(found.get(path)?.lines, path, before, project, coverage)
  }
}

// Returns each new file's last measurement, from this run's reports or from those that are pending.
pub fn measure_new_files(
  before: Baseline,
  project: Project,
  coverage: Coverage,
) -> Map<Text, KnownFile> {
  claim has_new_file_sizes(result, before, project, coverage)

  var found =
    before.pending.filter((path, _) => project.files.has(path) and not before.files.has(path))
  for path, lines in coverage.files {
    invariant every other in project.files {
      if _rest.has(other) {
        found.get(other) == if before.files.has(other) { none } else { before.pending.get(other) }
      } else {
        is_new_file_size(found.get(other)?.lines, other, before, project, coverage)
      }
    }

    if not before.files.has(path)
        and not project.excludes_file(path)
        and not lines.measured.is_empty() {
      found[path] = measurement(lines)
    }
  }

  found
}

// Gives a pending file's size to the path that it has moved to, if no report measures it there.
// This search for moves only finds sizes. The file is still a new one, and gets no "Moved" line.
pub fn follow_pending_files(edit found: Map<Text, KnownFile>, before: Baseline, project: Project) {
  claim adds_only_pending_sizes(found, old found, before, project)

  origins = moves.origins_among(before.pending, project)
  if origins.is_empty() { return }
  destinations = moves.destinations_in(before, project, found)
    .filter(file => not file.was_unmeasured and not before.pending.has(file.path))
  for to, from in moves.find(origins, destinations, []) {
    if not found.has(to) { found[to] = before.pending[from] }
  }
}

// Each path that's added is one that the baseline has never seen, with a lost pending file's size.
pub spec fn adds_only_pending_sizes(
  after: Map<Text, KnownFile>,
  found: Map<Text, KnownFile>,
  before: Baseline,
  project: Project,
) -> Bool {
  every path: Text {
    after.get(path) == found.get(path)
      or (not found.has(path)
        and not before.files.has(path)
        and not before.unmeasured.has(path)
        and not before.pending.has(path)
        and any from, known in before.pending {
          project.has_lost(from) and after.get(path)?.lines == known.lines
        })
  }
}

pub fn measurement(lines: FileLines) -> KnownFile {
  claim result.lines == lines.measured.size

  KnownFile { lines: u32(lines.measured.size), fingerprint: lines.fingerprint(), counted_in: none }
}
