// What's kept from one run to the next. It's JSON, so that it can be committed and reviewed.
import json { Json }
import ./paths
import ./tally { Folders, Tally }

// A file's covered and measured lines, as in "3/4". A record would take four lines of JSON.
pub type Counts = Text where are_counts(it), "must be counts such as 3/4"

fn are_counts(text: Str) -> Bool { read_counts(text) is not none }

fn read_counts(text: Str) -> (u32, u32)? {
  (first, second) = text.bytes.cut('/')
  covered = try u32.of(try first.parse_digits(10))
  lines = try u32.of(try (try second).parse_digits(10))
  if covered <= lines { (covered, lines) } else { none }
}

// A file had these counts in the last good run of each folder from `from` up to `up_to`.
pub data Span { from: Text, up_to: Text, counts: Counts }
  where paths.folders_holding(from).has(up_to), "up_to must be a folder that holds from"

pub fn Span.tally(self) -> Tally {
  (covered, lines) = read_counts(@counts) else panic("its type says that it reads")
  Tally { covered, lines }
}

pub fn Span.folders(self) -> List<Str> {
  holders = paths.folders_holding(@from)
  last = holders.find(@up_to) else panic("a span ends at a folder that holds its start")
  copy holders[..last + 1]
}

// What a file had in the folders' last good runs. Usually that's the same in just the folders that
// it counts toward, and then none is named, so that depth doesn't add to the baseline's size.
pub type Past = throughout(Counts) | spans(List<Span>)

pub Past is Json { tag = :untagged }

// A file as it was when a report last measured it.
pub data KnownFile {
  lines: u32,
  fingerprint: Text,  // A hash of the measured lines' numbers, by which a moved file is recognized.
  counted_in: Text?,  // The folder that it moved from, for as long as it still counts there.
  was: Past? = none,
}

pub spec fn KnownFile.without_past(self) -> KnownFile { KnownFile { ..self, was: none } }

pub data Baseline {
  standards: Folders,
  files: Map<Text, KnownFile>,
  unmeasured: Set<Text> = Set(),  // The other listed files, so that they don't seem to be new.

  // The pasts of the files that have been deleted since a last good run had them. Several may have
  // had one path, and the latest is last.
  deleted: Map<Text, List<Past>> = Map(),

  // New files that only runs with a doubtful move have measured. They stay out of `files`, so that
  // a move to one of them can still be stated.
  pending: Map<Text, KnownFile> = Map(),
}

pub Baseline is Json { is_saved = true }

pub fn Baseline.empty() -> Baseline { Baseline { standards: Map(), files: Map() } }

// What the baseline says of a file, leaving aside the last good runs.
pub spec fn Baseline.record_of(self, path: Str) -> KnownFile? {
  (try @files.get(path)).without_past()
}

// The number of lines that a report last measured at this path.
pub spec fn Baseline.size_of(self, path: Str) -> u32? {
  (@files.get(path) else @pending.get(path))?.lines
}

// Whether a file of these bytes holds the baseline, with its entries in any order.
pub spec fn Baseline.is_saved_as(self, bytes: [u8]) -> Bool {
  opaque

  is_utf8(json.unmarked(bytes)) and any written: Baseline {
    json.means_as_saved(json.unmarked(bytes), written) and written == self
  }
}

// Only a missing file starts a new baseline. Doing so for a damaged one would drop every standard.
pub fn Baseline.decode(saved: [u8]?) -> Baseline {
  claim if succeeds and saved is some(bytes) { json.means_as_saved(json.unmarked(bytes), result) }
  claim every held: Baseline {
    if saved is some(bytes) { held.is_saved_as(bytes) == (succeeds and held == result) }
  }

  claim if saved is none {
    succeeds and result.standards.is_empty() and result.files.is_empty()
  }

  decoded = json.decode_saved<Baseline>(saved else return Baseline.empty())
  prove every written: Baseline, held: Baseline {
    if json.is_copy(decoded, written) and written == held { held == decoded }
  } by {
    copy_is_equal(decoded, written, held)
  }

  decoded
}

proof fn copy_is_equal(decoded: Baseline, written: Baseline, held: Baseline) {
  require json.is_copy(decoded, written) and written == held
  claim held == decoded

  prove written == decoded
  prove held.standards == decoded.standards
  prove held.files == decoded.files
  prove held.deleted == decoded.deleted
  prove held.pending == decoded.pending
}

pub fn Baseline.encode(self) -> Text {
  claim @is_saved_as(result.bytes)
  claim Baseline.decode(result.bytes) == self

  sorted = Baseline {
    ..self,
    standards: in_tree_order(@standards),
    files: in_tree_order(@files),
    deleted: in_tree_order(@deleted),
    pending: in_tree_order(@pending),
  }

  "{json.pretty(json.encode(sorted))}\n"
}

// Keeps the saved file's diffs small.
fn in_tree_order<V: Copy>(by_path: Map<Text, V>) -> Map<Text, V> {
  claim result == by_path

  var sorted = Map<Text, V>()
  ordered = by_path.keys().sorted_by(key => paths.tree_order(key))
  for at, path in ordered {
    invariant every key: Text {
      sorted.get(key) == if ordered[..at].has(key) { by_path.get(key) } else { none }
    }

    sorted[path] = by_path[path]
  }

  sorted
}
