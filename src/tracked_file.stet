// One listed file in a run: its counts, and the folder that they count in.
import ./baseline { KnownFile }
import ./paths
import ./tally { Count, Tally, uncounted }

pub data TrackedFile {
  path: Text,
  moved_from: Text?,        // Its path in the baseline, if that was different.
  is_excluded: Bool,        // It lies in an excluded folder, and so counts nowhere.
  has_excluded_home: Bool,  // The folder that its record counts it in is excluded.
  is_reported: Bool,
  covered: Count,
  known: KnownFile,  // What the next baseline will say about it, apart from its past.
}

pub fn TrackedFile.folder(self) -> Text { @waits_in() else "{paths.parent(@path)}" }

// The folder that the file counts in, if that isn't its own. A move doesn't wait in a run that
// excludes either end of it.
pub fn TrackedFile.waits_in(self) -> Text? {
  if @is_excluded or @has_excluded_home { none } else { @known.counted_in }
}

// Returns what the file adds to its folder, and to each one above it.
pub fn TrackedFile.tally(self) -> Tally {
  if @is_excluded { uncounted } else { Tally { covered: @covered, lines: @known.lines } }
}

pub spec fn TrackedFile.counts_toward(self, folder: Str) -> Bool {
  not @is_excluded
    and if @waits_in() is some(old_folder) {
      paths.holds(folder, old_folder)
    } else {
      folder == paths.top or (folder != @path and paths.holds(folder, @path))
    }
}

// Returns the file, recorded in the folder that it's really in. One that's excluded is left for a
// run that judges it.
pub fn TrackedFile.settled(self) -> TrackedFile {
  if @is_excluded { return self }
  TrackedFile { ..self, has_excluded_home: false, known: KnownFile { ..@known, counted_in: none } }
}

// Returns the folders that the file would leave or join if it were settled.
pub fn TrackedFile.crossed_folders(self) -> List<Text> {
  old_folder = @waits_in() else return []
  from = paths.folders_holding(old_folder)
  to = paths.folders_holding(paths.parent(@path))
  (from + to).filter(folder => from.has(folder) != to.has(folder)).map(folder => "{folder}")
}

pub fn TrackedFile.made_one_of(self, stated: Set<(Text, Text)>) -> Bool {
  @moved_from is some(from) and stated.has((from, @path))
}

// Returns the listed files that aren't tracked, in order.
pub fn untracked(listed: Set<Text>, files: [TrackedFile]) -> Set<Text> {
  claim every path: Text {
    result.has(path) == (listed.has(path) and every file in files { file.path != path })
  }

  tracked = Set.of(files.map(file => file.path))
  Set.of(listed.filter(path => not tracked.has(path)).keys().sorted())
}
