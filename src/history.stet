// Remembers what each file had in the last good run of each folder. It's kept by file, and a run
// has no number, so the baseline stays the same for as long as the counts do.
import ./baseline { Baseline, Counts, KnownFile, Past, Span }
import ./paths
import ./standards { compare }
import ./tally { Folders }
import ./tracked_file { TrackedFile }

// Both maps go by a file's latest path.
pub data History {
  files: Map<Text, List<Span>>,  // Every tracked file is here, even if no last good run had it.
  deleted: Map<Text, List<List<Span>>>,
}

pub fn History.saved_in(saved: Baseline) -> History {
  History {
    files: Map.of_pairs(
      saved.files.map((path, known) => (path, unpack(known.was, saved_folder(path, known))))
    ),
    deleted: Map.of_pairs(
      saved.deleted.map((path, pasts) => (path, pasts.map(was => unpack(was, paths.parent(path)))))
    ),
  }
}

// The folder that the baseline counts a file in. A past that names no folder starts there.
fn saved_folder(path: Str, known: KnownFile) -> Text {
  known.counted_in else "{paths.parent(path)}"
}

// Returns the history with each file at its path in this run.
pub fn History.following(take self, files: [TrackedFile]) -> History {
  var followed = Map<Text, List<Span>>()
  for file in files {
    followed[file.path] = if @files.swap_remove(file.moved_from else file.path) is some(spans) {
      spans
    } else if edit @deleted.get(file.path) is some(earlier) {
      earlier.pop() else []
    } else {
      []
    }
  }

  for path, spans in @files { @deleted.get_or_insert(path, []).push(spans) }
  History { files: followed, deleted: take @deleted }
}

// Makes this run the last good one of each of these folders that's exactly at its standard.
pub fn History.record(edit self, folders: Folders, standards: Folders, files: [TrackedFile]) {
  good =
    Set.of(folders.filter((folder, now) => compare(now, standards.get(folder)) == :held).keys())
  counted = Map.of(
    files.filter(file => file.lines > 0 and not file.is_excluded()),
    file => (file.path, file),
  )
  for path, edit spans in @files { spans = updated(spans, good, counted.get(path)) }
  for _, edit earlier in @deleted {
    for edit spans in earlier { spans = updated(spans, good, none) }
  }
}

fn updated(spans: [Span], good: Set<Text>, now: TrackedFile?) -> List<Span> {
  var by_folder = Map<Text, Counts>()
  for span in spans {
    for folder in span.folders() {
      if not good.has(folder) { by_folder[folder] = span.counts }
    }
  }

  if now is some(file) and file.counts_in() is some(innermost) {
    counts = Counts("{file.covered}/{file.lines}")
    for folder in paths.folders_holding(innermost) {
      if good.has(folder) { by_folder[folder] = counts }
    }
  }

  joined(by_folder)
}

// Makes each span as long as it can be. The same counts always give the same spans.
fn joined(take by_folder: Map<Text, Counts>) -> List<Span> {
  var spans = List<Span>()
  for from in reverse by_folder.keys().sorted_by(folder => paths.tree_order(folder)) {
    counts = by_folder.swap_remove(from) else continue
    var up_to = from[..]
    while by_folder.get(paths.parent(up_to)) == counts {
      up_to = paths.parent(up_to)
      _ = by_folder.swap_remove(up_to)
    }

    spans.push(Span { from, up_to, counts })
  }

  spans
}

// Returns the baseline with this history in place of its own. They have to have the same files.
pub fn History.save_in(self, take next: Baseline) -> Baseline {
  claim identical(result.standards, (old next).standards)
  claim identical(result.unmeasured, (old next).unmeasured)
  claim identical(result.pending, (old next).pending)
  claim every path: Text { result.record_of(path) == (old next).record_of(path) }

  for path, edit known in next.files {
    spans = @files[path]
    known.was = if spans.is_empty() { none } else { pack(spans, saved_folder(path, known)) }
  }

  next.deleted.clear()
  for path, earlier in @deleted {
    // A forgotten file keeps its place after one that's remembered, which it would otherwise come
    // back as.
    first = earlier.find_where(spans => not spans.is_empty()) else continue
    next.deleted[path] = earlier[first..].map(spans => pack(spans, paths.parent(path)))
  }

  next
}

fn pack(spans: [Span], start: Str) -> Past {
  if spans is [only] and only.from == start and only.up_to == paths.top {
    :throughout(only.counts)
  } else {
    :spans(spans)
  }
}

fn unpack(past: Past?, start: Str) -> List<Span> {
  match past else return [] {
    :throughout(counts) => [Span { from: start, up_to: paths.top, counts }]
    :spans(spans) => spans
  }
}
