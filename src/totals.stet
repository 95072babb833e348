// Adds up the files that count in each folder.
import ./accounting { is_rightly_excluded }
import ./paths
import ./project { Project }
import ./tally { Folders, has_total, roll_up, uncounted }
import ./tracked_file { TrackedFile }

pub fn folder_totals(files: [TrackedFile]) -> Folders {
  claim adds_up(result, files)

  // A file that counts nowhere adds no lines.
  roll_up(files.map(file => {
    if file.counts_in() is some(folder) { (folder, file.tally()) } else { (paths.top, uncounted) }
  }))
}

// Each folder's total is the sum of the files that count in it or below it.
pub spec fn adds_up(folders: Folders, files: [TrackedFile]) -> Bool {
  every folder: Text {
    has_total(
      folders,
      folder,
      files.sum(file => if file.counts_toward(folder) { file.covered } else { 0 }),
      files.sum(file => if file.counts_toward(folder) { Int(file.lines) } else { 0 }),
    )
  }
}

// The top's total is the sum of just the files that lie outside the excluded folders.
pub spec fn top_has_included(folders: Folders, files: [TrackedFile], project: Project) -> Bool {
  has_total(
    folders,
    paths.top,
    files.sum(file => if project.has_excluded_file(file.path) { 0 } else { file.covered }),
    files.sum(file => if project.has_excluded_file(file.path) { 0 } else { Int(file.lines) }),
  )
}

pub proof fn exclusions_are_left_out(folders: Folders, files: [TrackedFile], project: Project) {
  require adds_up(folders, files), every file in files { is_rightly_excluded(file, project) }
  claim every folder: Text {
    if project.has_excluded(folder) { not folders.has(folder) }
  }

  claim top_has_included(folders, files, project)
}
