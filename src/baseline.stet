// What's kept from one run to the next. It's JSON, so that it can be committed and reviewed.
import json { Json }
import ./paths
import ./tally { Folders }

pub data Baseline { standards: Folders }

pub Baseline is Json { is_saved = true }

// Only a missing file starts a new baseline. Doing so for a damaged one would drop every standard.
pub fn Baseline.decode(saved: [u8]?) -> Baseline {
  json.decode_saved<Baseline>(saved else return Baseline { standards: Map() })
}

pub fn Baseline.encode(self) -> Text {
  "{json.pretty(json.encode(Baseline { standards: in_tree_order(@standards) }))}\n"
}

// Keeps the saved file's diffs small.
fn in_tree_order<V: Copy>(by_path: Map<Text, V>) -> Map<Text, V> {
  var sorted = Map<Text, V>()
  for path in by_path.keys().sorted_by(key => paths.tree_order(key)) {
    sorted[path] = by_path[path]
  }

  sorted
}
