// Reads XML coverage reports. reports.go answers the port with Go's encoding/xml, in a sandbox
// that has no files and no network.
import glue

pub type LineNumber = u32 where it >= 1

pub data Line { number: LineNumber, hits: u64 }

// What a report says about one path. A report may have several entries for a path, and an entry
// may have a line several times.
pub data Entry { path: Text, lines: List<Line> }

pub data Report {
  sources: List<Text>,  // The folders that the entries' relative paths may start in.
  entries: List<Entry>,
}

pub port Reports {
  // A report with any mistake in it fails as a whole.
  parse(xml: [u8]) readonly -> Report fails glue.LibraryError
}
