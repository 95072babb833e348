// Works out which files took a folder below its standard.
import ./baseline { Span }
import ./history { History }
import ./paths
import ./tally { Share, Tally, uncounted }
import ./tracked_file { TrackedFile }

// A file's counts toward one folder, now and in that folder's last good run.
pub data Comparison { path: Str, now: Tally, was: Tally }

// Returns, for each of the folders, the files that count toward it now or did then.
pub fn comparisons(
  folders: [Text],
  files: [TrackedFile],
  past: History,
) -> Map<Text, List<Comparison>> {
  var compared = Map.of(folders, folder => (folder, List<Comparison>()))
  for file in files {
    add_file(edit compared, file.path, file, past.files[file.path])
  }

  for path, earlier in past.deleted {
    for spans in earlier { add_file(edit compared, path, none, spans) }
  }

  compared
}

fn add_file(
  edit compared: Map<Text, List<Comparison>>,
  path: Str,
  file: TrackedFile?,
  spans: [Span],
) {
  from path

  var by_folder = Map<Text, Comparison>()
  for span in spans {
    was = span.tally()
    for folder in span.folders() { by_folder[folder] = Comparison { path, now: uncounted, was } }
  }

  if file is some(counted) and counted.counts_in() is some(innermost) {
    for folder in paths.folders_holding(innermost) {
      was = by_folder.get(folder)?.was else uncounted
      by_folder[folder] = Comparison { path, now: counted.tally(), was }
    }
  }

  for folder, comparison in by_folder {
    if edit compared.get(folder) is some(found) { found.push(comparison) }
  }
}

// The file's loss, multiplied by the standard's lines so that it's exact.
fn Comparison.scaled_loss(self, standard: Share) -> i128 {
  i128(@now.lines - @was.lines) * standard.covered
    - i128(@now.covered - @was.covered) * standard.lines
}

// The standard's share of the lines gained, less the covered lines gained, at that same scale.
spec fn loss(file: Comparison, standard: Share) -> Int {
  standard.covered * (file.now.lines - file.was.lines)
    - standard.lines * (file.now.covered - file.was.covered)
}

spec fn were_at(files: [Comparison], standard: Share) -> Bool {
  lines = files.sum(file => file.was.lines)
  lines > 0 and files.sum(file => file.was.covered) * standard.lines == standard.covered * lines
}

spec fn are_below(files: [Comparison], standard: Share) -> Bool {
  files.sum(file => file.now.covered) * standard.lines
    < standard.covered * files.sum(file => file.now.lines)
}

proof fn losses_add_up(files: [Comparison], standard: Share) {
  claim files.sum(file => loss(file, standard))
    == standard.covered * (files.sum(file => file.now.lines) - files.sum(file => file.was.lines))
      - standard.lines * (files.sum(file => file.now.covered) - files.sum(file => file.was.covered))
}

// Returns the files that have a loss, greatest first. Returns none if the earlier counts aren't
// those of a run that was exactly at the standard, as when there aren't any.
pub fn culprits(files: [Comparison], standard: Share) -> List<Comparison>? {
  claim (result is not none) == were_at(files, standard)
  claim if result is some(blamed) {
    every file: Comparison {
      blamed.has(file) == (files.has(file) and loss(file, standard) > 0)
    }
  }

  claim if result is some(blamed) {
    every at in 1..blamed.size { loss(blamed[at - 1], standard) >= loss(blamed[at], standard) }
  }

  // A slip always has a file to blame, and it's never one whose counts are what they were.
  claim if result is some(blamed) and are_below(files, standard) { not blamed.is_empty() }
  claim if result is some(blamed) {
    every file in blamed { file.now != file.was }
  }

  proof losses_add_up(files, standard)
  covered = files.sum(file => file.was.covered)
  lines = files.sum(file => file.was.lines)
  if lines == 0 or i128(covered) * standard.lines != i128(standard.covered) * lines { return none }
  files
    .filter(file => file.scaled_loss(standard) > 0)
    .sorted_by(file => (-file.scaled_loss(standard), file.path))
}
