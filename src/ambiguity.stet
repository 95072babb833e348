// An ambiguous path's lines are left out of the totals, so a folder that they might belong to may
// look better than it is. Such a folder is *held back*: its standard doesn't rise, and moves into
// or out of it wait.
import ./coverage { Coverage }
import ./paths
import ./project { Project }
import ./tracked_file { TrackedFile, untracked }

// A file that an ambiguous path could mean counts toward the folder, or is neither tracked nor
// excluded and lies in it or below it.
pub spec fn holds_back(
  folder: Str,
  files: [TrackedFile],
  project: Project,
  coverage: Coverage,
) -> Bool {
  opaque

  (any file in files {
    coverage.ambiguous_files.has(file.path) and file.counts_toward(folder)
  })
    or any path in coverage.ambiguous_files {
      paths.holds(folder, paths.parent(path))
        and not project.has_excluded_file(path)
        and every file in files { file.path != path }
    }
}

pub fn held_back_folders(files: [TrackedFile], project: Project, coverage: Coverage) -> Set<Text> {
  claim every folder: Text {
    result.has(folder) == holds_back(folder, files, project, coverage)
  }

  var found = Set<Text>()
  for at, file in files {
    invariant every folder: Text {
      found.has(folder) == (any done in files[..at] {
        coverage.ambiguous_files.has(done.path) and done.counts_toward(folder)
      })
    }

    if coverage.ambiguous_files.has(file.path) and file.counts_in() is some(folder) {
      paths.add_with_those_above(edit found, folder)
    }
  }

  included = project.included(coverage.ambiguous_files.keys())
  found.union(paths.folders_above(untracked(included, files)))
}
