// One listed file in a run: its counts, and the folder that they count in.
import ./baseline { KnownFile }
import ./paths
import ./placement { Placement }
import ./tally { Count, Tally }

pub data TrackedFile {
  path: Text,
  moved_from: Text?,  // Its path in the baseline, if that was different.
  placement: Placement,
  is_reported: Bool,
  covered: Count,
  lines: u32,
  fingerprint: Text,
}

pub fn TrackedFile.counts_in(self) -> Text? {
  claim every folder: Text {
    @counts_toward(folder) == (result is some(innermost) and paths.holds(folder, innermost))
  }

  @placement.counts_in(@path)
}

pub fn TrackedFile.is_excluded(self) -> Bool { @placement is :excluded(_) }

pub fn TrackedFile.tally(self) -> Tally { Tally { covered: @covered, lines: @lines } }

pub spec fn TrackedFile.counts_toward(self, folder: Str) -> Bool {
  match @placement {
    :waiting(old_folder) => paths.holds(folder, old_folder)
    :settled | :suspended(_) =>
      folder == paths.top or (folder != @path and paths.holds(folder, @path))
    :excluded(_) => false
  }
}

// Returns what the next baseline says about the file, before its history is added.
pub fn TrackedFile.record(self) -> KnownFile {
  claim result.lines == @lines and result.fingerprint == @fingerprint and result.was is none
  claim match @placement {
    :settled => result.counted_in is none
    :waiting(old_folder) | :suspended(old_folder) => result.counted_in == old_folder
    :excluded(old_folder) => result.counted_in == old_folder
  }

  KnownFile { lines: @lines, fingerprint: @fingerprint, counted_in: @placement.saved() }
}

// Returns the file, counting in the folder that it lies in. One that's excluded is left for a run
// that judges it.
pub fn TrackedFile.settled(self) -> TrackedFile {
  if @is_excluded() { self } else { TrackedFile { ..self, placement: :settled } }
}

// Returns the folders that the file would leave or join if it were settled.
pub fn TrackedFile.crossed_folders(self) -> List<Text> {
  :waiting(old_folder) = @placement else return []
  from = paths.folders_holding(old_folder)
  to = paths.folders_holding(paths.parent(@path))
  (from + to).filter(folder => from.has(folder) != to.has(folder)).map(folder => "{folder}")
}

pub fn TrackedFile.made_one_of(self, stated: Set<(Text, Text)>) -> Bool {
  @moved_from is some(from) and stated.has((from, @path))
}

// Returns the listed files that aren't tracked, in order.
pub fn untracked(listed: Set<Text>, files: [TrackedFile]) -> Set<Text> {
  claim every path: Text {
    result.has(path) == (listed.has(path) and every file in files { file.path != path })
  }

  tracked = Set.of(files.map(file => file.path))
  Set.of(listed.filter(path => not tracked.has(path)).keys().sorted())
}

// Returns what the next baseline says about the files, before their history is added.
pub fn records_of(files: [TrackedFile]) -> Map<Text, KnownFile> {
  claim every file in files { result.has(file.path) }
  claim every path, known in result {
    any file in files { file.path == path and file.record() == known }
  }

  Map.of(files, file => (file.path, file.record()))
}
