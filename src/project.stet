// The project's list of files, and which of them a report's path could mean.
import ./paths

pub type Project {
  pub readonly files: Set<Text>,
  by_ending: Map<Text, List<Text>>,  // For "b/c", this has "b/c" and "a/b/c".
  roots: List<Root>,
}

// Says that what some machine calls `prefix` is this folder of the project.
pub type Root { prefix: Text, folder: Text }

// Reads "PREFIX" or "PREFIX=FOLDER". Returns none if the folder is outside the project.
pub fn Root.parse(text: Str) -> Root? {
  (prefix, folder) = text.cut_last('=')
  root = Root { prefix: paths.clean(prefix), folder: paths.clean(folder else paths.top) }
  if paths.is_inside(root.folder) { root } else { none }
}

pub type ListError = not_utf8 | quoted(Text) | outside(Text)

pub ListError is Shown {
  fn text(self) -> LogLine {
    match self {
      :not_utf8 => "it isn't UTF-8"
      :quoted(path) => "{path} is in quotes, so make the list with git ls-files -z"
      :outside(path) => "{path} isn't a path from the top of the project"
    }
  }
}

// Reads a list that has a path on each line, or a zero byte after each path.
pub fn Project.parse(list: [u8], roots: [Root] = []) -> Project {
  text = (list.utf8() else fail ListError.not_utf8).trim_prefix("\u{feff}")
  has_zeros = text.has(0)
  var project = Project { files: Set(), by_ending: Map(), roots }
  for written in if has_zeros { text.split(0).list() } else { text.lines() } {
    if written.is_empty() { continue }

    // Git quotes and escapes unusual names, which would then never match a report.
    if not has_zeros and written.starts_with("\"") { fail ListError.quoted(written) }
    file = paths.clean(written)
    if file == paths.top or not paths.is_inside(file) { fail ListError.outside(written) }
    if project.files.add(file) {
      for ending in paths.endings(file) { project.by_ending.get_or_insert(ending, []).push(file) }
    }
  }

  project
}

// Why a path is left unmatched, or the file that it means.
pub type Match = file(Text) | unknown | ambiguous(List<Text>)

// `sources` are the folders that the report says its relative paths may start in.
pub fn Project.find(self, sources: [Text], path: Str) -> Match {
  decide(@candidates(sources, path))
}

fn decide(take candidates: List<Text>) -> Match {
  claim match result {
    :file(file) => (old candidates).has(file) and every other in old candidates { other == file }
    :unknown => (old candidates).is_empty()
    :ambiguous(files) => files == old candidates and any other in files { other != files[0] }
  }

  first = candidates.first() else return :unknown
  if candidates.all(other => other == first) { :file(first) } else { :ambiguous(candidates) }
}

// Returns every listed file that the path could mean, in order.
pub fn Project.candidates(self, sources: [Text], path: Str) -> List<Text> {
  cleaned = paths.clean(path)
  var files = if sources.is_empty() {
    @matching(cleaned)
  } else {
    sources.flat_map(source => @matching(paths.join(paths.clean(source), cleaned)))
  }

  files.sort()
  files.dedup()
  files
}

fn Project.matching(self, path: Str) -> List<Text> {
  rooted = @roots.filter_map(root => paths.join(root.folder, try paths.below(root.prefix, path)))
  if not rooted.is_empty() { return rooted.filter(file => @files.has(file)) }

  // Once the checkouts are known, a path outside them is a library's, however it ends.
  if paths.is_absolute(path) and @roots.any(root => paths.is_absolute(root.prefix)) { return [] }
  @matching_ending(path)
}

// A machine may put its own folders before a file's path. A relative path may also start below the
// top of the project, as a Java package's does.
fn Project.matching_ending(self, path: Str) -> List<Text> {
  endings = paths.endings(path)
  var files = List<Text>()
  for ending in endings {
    if @files.has(ending) { files.push(ending) }
  }

  if not paths.is_absolute(path) and endings.first() is some(whole) {
    if @by_ending.get(whole) is some(longer) { files.extend(longer) }
  }

  files
}
