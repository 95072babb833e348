// Works out which of the files that left the list are the ones that joined it. The sources aren't
// read, so the evidence is a file's path and which of its lines are measured.
import ./paths

pub data Candidate {
  path: Text,
  fingerprint: Text?,            // This is none for a file that no report has measured.
  was_unmeasured: Bool = false,  // It was listed before, though no report named it.
}

spec fn has_path(files: [Candidate], path: Str) -> Bool {
  any file in files { file.path == path }
}

// Returns each moved file's old path by its new one. `stated` has the user's (old, new) pairs.
pub fn find(
  take gone: List<Candidate>,
  take arrived: List<Candidate>,
  stated: [(Text, Text)],
) -> Map<Text, Text> {
  // Whatever the evidence, a move is from a file that left to one that joined.
  claim every to, from in result { has_path(old gone, from) and has_path(old arrived, to) }

  spec start = Search { gone, arrived, old_paths: Map() }
  var search = Search { gone, arrived, old_paths: Map() }
  search.pair_stated(stated)

  // Nothing has happened to these, so only the user can say that a file moved there.
  search.arrived.retain(file => not (file.was_unmeasured and file.fingerprint is none))

  // The strongest evidence goes first. A depth is how many names at the end of the paths agree.
  deepest =
    search.gone.map(file => paths.endings(file.path).size).max() else return search.old_paths
  for depth in reverse 1..=deepest {
    search.pair_by(file => "{try file.fingerprint} {try ending(file, depth)}")
  }

  for depth in reverse 1..=deepest {
    invariant search.follows(start)

    search.pair_by(file => if file.fingerprint is none { none } else { ending(file, depth) })
  }

  search.pair_by(file => file.fingerprint)

  // Without this, a file that moved and lost its report would pass for a deleted one.
  for depth in reverse 1..=deepest {
    invariant search.follows(start)

    search.pair_by(file => ending(file, depth))
  }

  search.old_paths
}

fn ending(file: Candidate, depth: Int) -> Text? {
  endings = paths.endings(file.path)
  "{try endings.get(endings.size - depth)}"
}

// `gone` and `arrived` have the files that aren't paired yet.
data Search { gone: List<Candidate>, arrived: List<Candidate>, old_paths: Map<Text, Text> }

// Every file in this search, paired or not, comes from the same side of the earlier one.
spec fn Search.follows(self, earlier: Search) -> Bool {
  (every file in @gone { has_path(earlier.gone, file.path) })
    and (every file in @arrived { has_path(earlier.arrived, file.path) })
    and every to, from in @old_paths {
      earlier.old_paths.get(to) == from
        or (has_path(earlier.gone, from) and has_path(earlier.arrived, to))
    }
}

fn Search.pair_stated(edit self, stated: [(Text, Text)]) {
  claim @follows(old self)

  var gone = Set.of(@gone.map(file => file.path))
  var arrived = Set.of(@arrived.map(file => file.path))
  for (from, to) in stated {
    if gone.has(from) and arrived.has(to) {
      gone.swap_remove(from)
      arrived.swap_remove(to)
      @old_paths[to] = from
    }
  }

  @drop_paired()
}

// Pairs two files only if no other file on either side has their key.
fn Search.pair_by(edit self, key: fn(Candidate) -> Text?) {
  claim @follows(old self)

  if @gone.is_empty() { return }
  arrivals = paths_by_key(@arrived, key)
  for shared, departures in paths_by_key(@gone, key) {
    if departures[..] is [from] and arrivals.get(shared) is some(found) and found[..] is [to] {
      @old_paths[to] = from
    }
  }

  @drop_paired()
}

fn Search.drop_paired(edit self) {
  paired = Set.of(@old_paths.values())
  @gone.retain(file => not paired.has(file.path))
  @arrived.retain(file => not @old_paths.has(file.path))
}

fn paths_by_key(files: [Candidate], key: fn(Candidate) -> Text?) -> Map<Text, List<Text>> {
  claim every _, group in result {
    every path in group { has_path(files, path) }
  }

  var groups = Map<Text, List<Text>>()
  for file in files {
    if key(file) is some(shared) { groups.get_or_insert(shared, []).push(file.path) }
  }

  groups
}
