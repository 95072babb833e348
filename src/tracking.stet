// Follows each file from the baseline to this run, and says which folder it counts in.
import codec
import sha256
import ./baseline { KnownFile }
import ./coverage { Coverage, FileLines }
import ./moves { Candidate }
import ./paths
import ./project { Project }
import ./tally { Count, Folders, Tally, roll_up }

pub data TrackedFile {
  path: Text,
  moved_from: Text?,  // Its path in the baseline, if that was different.
  is_reported: Bool,
  covered: Count,
  known: KnownFile,  // What the next baseline will say about it.
}

// Returns the listed files that a report measures now, or did before, in order. A file that has
// moved goes on counting in the folder that it counted in before.
pub fn track(
  before: Map<Text, KnownFile>,
  project: Project,
  coverage: Coverage,
  stated_moves: [(Text, Text)],
) -> List<TrackedFile> {
  old_paths = find_moves(before, project, coverage, stated_moves)
  var tracked = List<TrackedFile>()
  for path in project.files.keys().sorted() {
    moved_from = old_paths.get(path)
    old_path = moved_from else path
    was = before.get(old_path)
    folder = home(old_path, was)
    counted_in: Text? = if folder == paths.parent(path) { none } else { folder }

    // A report that names a file and gives it no lines has lost it as surely as one that doesn't.
    if coverage.files.get(path) is some(lines) and (was is none or not lines.measured.is_empty()) {
      known = KnownFile {
        lines: u32(lines.measured.size),
        fingerprint: fingerprint(lines),
        counted_in,
      }

      tracked.push(TrackedFile {
        path,
        moved_from,
        is_reported: true,
        covered: lines.ran.size,
        known,
      })
    } else if was is some(last_seen) {
      // No report ran its lines. Leaving them out would let a lost report pass for progress.
      known = KnownFile { ..last_seen, counted_in }
      tracked.push(TrackedFile { path, moved_from, is_reported: false, covered: 0, known })
    }
  }

  tracked
}

// The folder that the baseline counts a file in.
fn home(path: Str, known: KnownFile?) -> Text { known?.counted_in else "{paths.parent(path)}" }

fn find_moves(
  before: Map<Text, KnownFile>,
  project: Project,
  coverage: Coverage,
  stated: [(Text, Text)],
) -> Map<Text, Text> {
  gone = before
    .filter((path, known) => known.lines > 0 and not project.files.has(path))
    .map((path, known) => Candidate { path, fingerprint: known.fingerprint })
  arrived = project.files.filter(path => not before.has(path)).map(path => Candidate {
    path,
    fingerprint: if coverage.files.get(path) is some(lines) and not lines.measured.is_empty() {
      fingerprint(lines)
    } else {
      none
    },
  })

  moves.find(gone, arrived, stated)
}

// Baselines store this, so changing it would stop renamed files from being recognized.
fn fingerprint(lines: FileLines) -> Text {
  var numbers = List<u8>()
  for number in lines.measured.keys().sorted() { numbers.put_be32(number) }
  codec.hex(sha256.sha256(numbers)[..8])
}

// Returns the baseline's files that no tracked file continues.
pub fn deleted(before: Map<Text, KnownFile>, files: [TrackedFile]) -> List<Text> {
  continued = Set.of(files.map(file => file.moved_from else file.path))
  before.keys().filter(path => not continued.has(path))
}

// Returns the folders whose totals would differ if this run's moves had been guessed in another
// way.
pub fn folders_in_doubt(
  before: Map<Text, KnownFile>,
  files: [TrackedFile],
  stated_moves: [(Text, Text)],
) -> Set<Text> {
  stated = Set.of(stated_moves.map(move => move.1))
  joined = files.filter(file => not before.has(file.path) and not stated.has(file.path))
  if joined.all(file => file.moved_from is none) { return Set() }
  left = deleted(before, files).map(path => home(path, before.get(path)))

  // One file that left and one that joined can only be paired in one way.
  if joined.size == 1 and left.is_empty() { return Set() }
  places = left + joined.flat_map(file => [file.folder(), "{paths.parent(file.path)}"])
  var held = Map<Text, Int>()
  for place in places {
    for folder in paths.folders_holding(place) { held.increment(folder) }
  }

  // A folder that holds all of them has the same total however they're paired, unless one is
  // missing from the reports, and so takes its lines from the file that it's paired with.
  is_any_missing = joined.any(file => not file.is_reported)
  Set.of(held.filter((_, count) => is_any_missing or count < places.size).keys())
}

// Returns the files with each one counted in the folder that it's really in.
pub fn settled(files: [TrackedFile]) -> List<TrackedFile> {
  files.map(file => TrackedFile { ..file, known: KnownFile { ..file.known, counted_in: none } })
}

pub fn totals(files: [TrackedFile]) -> Folders {
  roll_up(files.map(file => (file.folder(), file.tally())))
}

fn TrackedFile.folder(self) -> Text { @known.counted_in else "{paths.parent(@path)}" }

fn TrackedFile.tally(self) -> Tally { Tally { covered: @covered, lines: @known.lines } }
