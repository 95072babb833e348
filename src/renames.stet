// Guesses from a run's moves which folders were renamed, so that a file which is added to one can
// be judged with those that moved.
import ./paths
import ./tally { Folders }

pub data Renames {
  emptied: Set<Text>,           // The folders that lost a file, and have no listed one left.
  old_names: Map<Text, Text?>,  // By the new name. It's none where two folders took that name.
}

// A folder was renamed if it's emptied, and all the files that were followed out of it keep their
// places under one folder that has no standard. `old_paths` goes by each moved file's new path.
pub fn find(old_paths: Map<Text, Text>, take emptied: Set<Text>, standards: Folders) -> Renames {
  claim result.emptied == old emptied

  var new_names = Map<Text, Text?>()
  for to, from in old_paths {
    for folder in paths.folders_holding(paths.parent(from)) {
      if not emptied.has(folder) { break }
      name: Text? = to.strip_suffix(from[folder.size..])
      edit agreed = new_names.get_or_insert(folder, name)
      if agreed != name { agreed = none }
    }
  }

  var old_names = Map<Text, Text?>()
  for folder, agreed in new_names {
    name = agreed else continue
    if standards.has(name) { continue }
    old_names[name] = if old_names.has(name) { none } else { folder }
  }

  Renames { emptied, old_names }
}

// Returns the folder that a new file would have come from, had it moved with the nearest renamed
// folder. If the old one had no such subfolder, that's the nearest above it.
pub fn Renames.old_folder(self, path: Str) -> Text? {
  claim if result is some(folder) { @emptied.has(folder) }

  holders = paths.folders_holding(paths.parent(path))
  new_name = try holders.first_where(folder => @old_names.has(folder))
  old_path = "{try @old_names[new_name]}{path[new_name.size..]}"
  "{try paths.folders_holding(paths.parent(old_path)).first_where(folder => @emptied.has(folder))}"
}
