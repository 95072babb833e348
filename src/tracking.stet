// Follows each file from the baseline to this run.
import ./baseline { KnownFile }
import ./coverage { Coverage }
import ./paths
import ./project { Project }
import ./tally { Folders, Tally, roll_up }

pub data TrackedFile {
  path: Text,
  covered: tally.Count,
  is_reported: Bool,
  known: KnownFile,  // What the next baseline will say about it.
}

// Returns the listed files that a report measures now, or did before, in order.
pub fn track(
  before: Map<Text, KnownFile>,
  project: Project,
  coverage: Coverage,
) -> List<TrackedFile> {
  var tracked = List<TrackedFile>()
  for path in project.files.keys().sorted() {
    if coverage.files.get(path) is some(lines) {
      known = KnownFile { lines: u32(lines.measured.size) }
      tracked.push(TrackedFile { path, covered: lines.ran.size, is_reported: true, known })
    } else if before.get(path) is some(known) {
      // No report ran its lines. Leaving them out would let a lost report pass for progress.
      tracked.push(TrackedFile { path, covered: 0, is_reported: false, known })
    }
  }

  tracked
}

pub fn totals(files: [TrackedFile]) -> Folders {
  roll_up(
    files.map(
      file => (
        "{paths.parent(file.path)}",
        Tally { covered: file.covered, lines: file.known.lines },
      )
    )
  )
}
