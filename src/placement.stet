// Where a file counts in one run. Code that wants the folder asks `counts_in`. Exclusions aren't
// saved, so the baseline keeps only `counted_in`, the old folder of a move that hasn't settled.
import ./paths
import ./project { Project }

// Each case's text is that old folder.
pub type Placement =
  | settled          // It counts in the folder that it lies in.
  | waiting(Text)    // It counts in its old folder until its move settles.
  | suspended(Text)  // It counts where it lies, since this run excludes its old folder.
  | excluded(Text?)  // It lies in an excluded folder, and so counts nowhere.

// Places the file that lies at `path`, given any folder that it counted in until now.
pub fn Placement.of(path: Str, counted_in: Str?, project: Project) -> Placement {
  other: Text? = if counted_in == paths.parent(path) { none } else { counted_in }
  if project.excludes_file(path) { return :excluded(other) }
  old_folder = other else return :settled
  if project.excludes(old_folder) { :suspended(old_folder) } else { :waiting(old_folder) }
}

// Returns the folder that the file at `path` counts in, or none if it counts nowhere.
pub fn Placement.counts_in(self, path: Str) -> Text? {
  match self {
    :waiting(old_folder) => old_folder
    :settled | :suspended(_) => "{paths.parent(path)}"
    :excluded(_) => none
  }
}

// Returns what the baseline keeps as `counted_in`.
pub fn Placement.saved(self) -> Text? {
  match self {
    :settled => none
    :waiting(old_folder) | :suspended(old_folder) => old_folder
    :excluded(old_folder) => old_folder
  }
}
