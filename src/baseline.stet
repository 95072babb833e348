// What's kept from one run to the next. It's JSON, so that it can be committed and reviewed.
import json { Json }
import ./paths
import ./tally { Folders }

// A file as it was when a report last measured it.
pub data KnownFile {
  lines: u32,
  fingerprint: Text,  // A hash of the measured lines' numbers, by which a moved file is recognized.
  counted_in: Text?,  // The folder that it moved from, for as long as it still counts there.
}

pub data Baseline {
  standards: Folders,
  files: Map<Text, KnownFile>,
  unmeasured: Set<Text> = Set(),  // The other listed files, so that they don't seem to be new.
}

pub Baseline is Json { is_saved = true }

pub fn Baseline.empty() -> Baseline { Baseline { standards: Map(), files: Map() } }

// Whether a file of these bytes holds the baseline, with its entries in any order.
pub spec fn Baseline.is_saved_as(self, bytes: [u8]) -> Bool {
  opaque

  is_utf8(json.unmarked(bytes)) and any written: Baseline {
    json.means_as_saved(json.unmarked(bytes), written) and written == self
  }
}

// Only a missing file starts a new baseline. Doing so for a damaged one would drop every standard.
pub fn Baseline.decode(saved: [u8]?) -> Baseline {
  claim if succeeds and saved is some(bytes) { json.means_as_saved(json.unmarked(bytes), result) }
  claim every held: Baseline {
    if saved is some(bytes) { held.is_saved_as(bytes) == (succeeds and held == result) }
  }

  claim if saved is none {
    succeeds and result.standards.is_empty() and result.files.is_empty()
  }

  json.decode_saved<Baseline>(saved else return Baseline.empty())
}

pub fn Baseline.encode(self) -> Text {
  claim @is_saved_as(result.bytes)
  claim Baseline.decode(result.bytes) == self

  sorted = Baseline { ..self, standards: in_tree_order(@standards), files: in_tree_order(@files) }
  "{json.pretty(json.encode(sorted))}\n"
}

// Keeps the saved file's diffs small.
fn in_tree_order<V: Copy>(by_path: Map<Text, V>) -> Map<Text, V> {
  claim result == by_path

  var sorted = Map<Text, V>()
  ordered = by_path.keys().sorted_by(key => paths.tree_order(key))
  for at, path in ordered {
    invariant every key: Text {
      sorted.get(key) == if ordered[..at].has(key) { by_path.get(key) } else { none }
    }

    sorted[path] = by_path[path]
  }

  sorted
}
