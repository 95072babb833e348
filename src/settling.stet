// A moved file waits in its old folder until its move *settles*, and counts in its new one from
// then on. This part decides which moves a run settles.
part of ratchet

// Moved files start to count in their new folders only if the run passes both ways. A move waits
// only for those that it shares a folder with.
fn Run.settle_if_harmless(self, before: Baseline, files: List<TrackedFile>) -> List<TrackedFile> {
  proved require accounts_for(files, before, @project, @coverage)

  // So a move neither fails a run nor hides a drop.
  claim meets(folder_totals(result), before.standards)
    == meets(folder_totals(files), before.standards)
  claim meets(folder_totals(result), before.standards) or identical(result, files)
  claim are_same_or_settled(result, files)
  claim accounts_for(result, before, @project, @coverage)

  if count_slipped(folder_totals(files), before.standards) > 0 { return files }
  waiting = @waiting_folders(before, files)
  settled = files.map(file => {
    if file.crossed_folders().any(folder => waiting.has(folder)) { file } else { file.settled() }
  })

  if count_slipped(folder_totals(settled), before.standards) > 0 {
    panic("each folder has its total from before all the moves, or from after them all")
  }

  proof settled_files_are_accounted_for(settled, files, before, @project, @coverage)
  settled
}

spec fn are_same_or_settled(after: [TrackedFile], files: [TrackedFile]) -> Bool {
  after.size == files.size
    and every at in 0..files.size { after[at] == files[at] or after[at] == files[at].settled() }
}

proof fn settled_files_are_accounted_for(
  after: [TrackedFile],
  files: [TrackedFile],
  before: Baseline,
  project: Project,
  coverage: Coverage,
) {
  require are_same_or_settled(after, files) and accounts_for(files, before, project, coverage)
  claim accounts_for(after, before, project, coverage)
}

// Returns the folders that no file may leave or join in this run, which has passed.
fn Run.waiting_folders(self, before: Baseline, files: [TrackedFile]) -> Set<Text> {
  standards = before.standards
  moved = files.map(file => file.settled())
  settled = folder_totals(moved)

  // While a folder's real total isn't known, nor is whether it can do with a file or without it.
  held_back = ambiguity.held_back_folders(files, @project, @coverage)
    .union(ambiguity.held_back_folders(moved, @project, @coverage))
    .keys()
  stated = Set.of(@stated_moves)
  if not files.any(file => file.made_one_of(stated)) {
    return with_tied_folders(slipped_folders(settled, standards) + held_back, files, standards)
  }

  // This run may already have failed without --moved, and raised the folders that aren't involved.
  // To end with the same standards either way, they mustn't fall or be emptied.
  involved = involved_folders(before, @project, @coverage)
  others = folder_totals(files).filter((folder, _) => not involved.has(folder))
  raised = raise(standards, others)
  emptied = others.keys().filter(folder => not settled.has(folder))
  with_tied_folders(slipped_folders(settled, raised) + emptied + held_back, files, raised)
}

// Returns those of the folders that have a standard and a move, and any other such folder that a
// chain of moves ties to them. Settling just some of a folder's moves could raise its standard to a
// share that it never had.
fn with_tied_folders(
  take folders: List<Text>,
  files: [TrackedFile],
  standards: Folders,
) -> Set<Text> {
  var tied = Map<Text, Set<Text>>()
  for file in files {
    crossed = file.crossed_folders().filter(folder => standards.has(folder))
    for folder in crossed { tied.get_or_insert(folder, Set()).extend(crossed) }
  }

  var waiting = Set<Text>()
  while folders.pop() is some(folder) {
    if tied.get(folder) is some(others) and waiting.add(folder) { folders.append(others.keys()) }
  }

  waiting
}
