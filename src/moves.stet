// Works out which of the files that left the list are the ones that joined it. The sources aren't
// read, so the evidence is a file's path and which of its lines are measured.
import ./baseline { Baseline, KnownFile }
import ./paths
import ./project { Project }

pub data Candidate {
  path: Text,
  fingerprint: Text?,            // This is none for a file that no report has measured.
  was_unmeasured: Bool = false,  // It was listed before, though no report named it.
}

// Returns those of the files that may have moved away.
pub fn origins_among(files: Map<Text, KnownFile>, project: Project) -> List<Candidate> {
  claim every file in result { files.has(file.path) and project.has_lost(file.path) }

  lost = project.lost(files.keys())
  files
    .filter((path, known) => known.lines > 0 and lost.has(path))
    .map((path, known) => Candidate { path, fingerprint: known.fingerprint })
}

// Returns the listed files that one may have moved to. A new file that has lost its report keeps
// its fingerprint, so that it's paired as it was before.
pub fn destinations_in(
  before: Baseline,
  project: Project,
  new_files: Map<Text, KnownFile>,
) -> List<Candidate> {
  claim every file in result {
    not before.files.has(file.path)
      and not project.has_excluded_file(file.path)
      and file.was_unmeasured == before.unmeasured.has(file.path)
  }

  project.included(project.files.keys().filter(path => not before.files.has(path)))
    .map(path => Candidate {
      path,
      fingerprint: new_files.get(path)?.fingerprint,
      was_unmeasured: before.unmeasured.has(path),
    })
}

spec fn has_path(files: [Candidate], path: Str) -> Bool {
  any file in files { file.path == path }
}

// Returns each moved file's old path by its new one. `stated` has the user's (old, new) pairs.
pub fn find(
  take origins: List<Candidate>,
  take destinations: List<Candidate>,
  stated: [(Text, Text)],
) -> Map<Text, Text> {
  // Whatever the evidence, a move is from a file that left to one that joined.
  claim every to, from in result {
    has_path(old origins, from) and has_path(old destinations, to)
  }

  spec start = Search { origins, destinations, old_paths: Map() }
  var search = Search { origins, destinations, old_paths: Map() }
  search.pair_stated(stated)

  // Nothing has happened to these, so only the user can say that a file moved there.
  search.destinations.retain(file => not (file.was_unmeasured and file.fingerprint is none))

  // The strongest evidence goes first. A depth is how many names at the end of the paths agree.
  deepest =
    search.origins.map(file => paths.endings(file.path).size).max() else return search.old_paths
  for depth in reverse 1..=deepest {
    search.pair_by(file => "{try file.fingerprint} {try ending(file, depth)}")
  }

  for depth in reverse 1..=deepest {
    invariant search.follows(start)

    search.pair_by(file => if file.fingerprint is none { none } else { ending(file, depth) })
  }

  search.pair_by(file => file.fingerprint)

  // Without this, a file that moved and lost its report would pass for a deleted one.
  for depth in reverse 1..=deepest {
    invariant search.follows(start)

    search.pair_by(file => ending(file, depth))
  }

  search.old_paths
}

fn ending(file: Candidate, depth: Int) -> Text? {
  endings = paths.endings(file.path)
  "{try endings.get(endings.size - depth)}"
}

// `origins` and `destinations` have the files that aren't paired yet.
data Search { origins: List<Candidate>, destinations: List<Candidate>, old_paths: Map<Text, Text> }

// Every file in this search, paired or not, comes from the same side of the earlier one.
spec fn Search.follows(self, earlier: Search) -> Bool {
  (every file in @origins { has_path(earlier.origins, file.path) })
    and (every file in @destinations { has_path(earlier.destinations, file.path) })
    and every to, from in @old_paths {
      earlier.old_paths.get(to) == from
        or (has_path(earlier.origins, from) and has_path(earlier.destinations, to))
    }
}

fn Search.pair_stated(edit self, stated: [(Text, Text)]) {
  claim @follows(old self)

  var origins = Set.of(@origins.map(file => file.path))
  var destinations = Set.of(@destinations.map(file => file.path))
  for (from, to) in stated {
    if origins.has(from) and destinations.has(to) {
      origins.swap_remove(from)
      destinations.swap_remove(to)
      @old_paths[to] = from
    }
  }

  @drop_paired()
}

// Pairs two files only if no other file on either side has their key.
fn Search.pair_by(edit self, key: fn(Candidate) -> Text?) {
  claim @follows(old self)

  if @origins.is_empty() { return }
  destinations_by_key = paths_by_key(@destinations, key)
  for shared, sharing in paths_by_key(@origins, key) {
    if sharing[..] is [from]
        and destinations_by_key.get(shared) is some(found)
        and found[..] is [to] {
      @old_paths[to] = from
    }
  }

  @drop_paired()
}

fn Search.drop_paired(edit self) {
  paired = Set.of(@old_paths.values())
  @origins.retain(file => not paired.has(file.path))
  @destinations.retain(file => not @old_paths.has(file.path))
}

fn paths_by_key(files: [Candidate], key: fn(Candidate) -> Text?) -> Map<Text, List<Text>> {
  claim every _, group in result {
    every path in group { has_path(files, path) }
  }

  var groups = Map<Text, List<Text>>()
  for file in files {
    if key(file) is some(shared) { groups.get_or_insert(shared, []).push(file.path) }
  }

  groups
}
