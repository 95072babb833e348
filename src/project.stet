// The project's list of files, the folders that are excluded, and which file a report's path means.
import ./paths

pub type Project {
  pub readonly files: Set<Text>,  // Excluded files are here too, since reports still name them.
  pub readonly excluded: Set<Text>,
  by_ending: Map<Text, List<Text>>,  // For "b/c", this has "b/c" and "a/b/c".
  roots: List<Root>,
}
  claim indexes(@by_ending, @files)

spec fn is_under(by_ending: Map<Text, List<Text>>, ending: Str, file: Str) -> Bool {
  by_ending.get(ending) is some(files) and files.has(file)
}

// The index has each file under each of its endings, and nothing else.
spec fn indexes(by_ending: Map<Text, List<Text>>, files: Set<Text>) -> Bool {
  every ending: Text, file: Text {
    is_under(by_ending, ending, file) == (files.has(file) and paths.has_ending(file, ending))
  }
}

// Says that what some machine calls `prefix` is this folder of the project.
pub type Root { prefix: Text, folder: Text }

// Reads "PREFIX" or "PREFIX=FOLDER". Returns none if the folder is outside the project.
pub fn Root.parse(text: Str) -> Root? {
  (prefix, folder) = text.cut_last('=')
  root = Root { prefix: paths.clean(prefix), folder: paths.clean(folder else paths.top) }
  if paths.is_inside(root.folder) { root } else { none }
}

pub type ListError = not_utf8 | quoted(Text) | outside(Text)

pub ListError is Shown {
  fn text(self) -> LogLine {
    match self {
      :not_utf8 => "it isn't UTF-8"
      :quoted(path) => "{path} is in quotes, so make the list with git ls-files -z"
      :outside(path) => "{path} isn't a path from the top of the project"
    }
  }
}

// Reads a list that has a path on each line, or a zero byte after each path.
pub fn Project.parse(list: [u8], roots: [Root] = []) -> Project {
  claim if succeeds { result.excluded.is_empty() }

  text = (list.utf8() else fail ListError.not_utf8).trim_prefix("\u{feff}")
  has_zeros = text.has(0)
  var files = Set<Text>(), by_ending = Map<Text, List<Text>>()
  for written in if has_zeros { text.split(0).list() } else { text.lines() } {
    if written.is_empty() { continue }

    // Git quotes and escapes unusual names, which would then never match a report.
    if not has_zeros and written.starts_with("\"") { fail ListError.quoted(written) }
    file = paths.clean(written)
    if file == paths.top or not paths.is_inside(file) { fail ListError.outside(written) }
    if files.add(file) { add_endings(edit by_ending, file) }
  }

  Project { files, excluded: Set(), by_ending, roots }
}

pub table ExcludeError | reason: Str {
  top                  | "is the top of the project"
  file                 | "is a listed file, not a folder"
  outside              | "isn't a path from the top of the project"
}

pub fn Project.exclude(edit self, written: Str) {
  claim fails
    == (paths.clean(written) == paths.top
      or not paths.is_inside(paths.clean(written))
      or @files.has(paths.clean(written)))
  claim if succeeds {
    every folder: Text {
      @excluded.has(folder) == ((old @excluded).has(folder) or folder == paths.clean(written))
    }
  }

  folder = paths.clean(written)
  if folder == paths.top { fail ExcludeError.top }
  if not paths.is_inside(folder) { fail ExcludeError.outside }
  if @files.has(folder) { fail ExcludeError.file }
  @excluded.add(folder)
}

// Whether the folder was excluded, or is below one that was.
pub spec fn Project.has_excluded(self, folder: Str) -> Bool {
  any named in @excluded { paths.holds(named, folder) }
}

pub fn Project.excludes(self, folder: Str) -> Bool {
  claim result == @has_excluded(folder)

  not @excluded.is_empty() and paths.folders_holding(folder).any(holder => @excluded.has(holder))
}

pub spec fn Project.has_excluded_file(self, path: Str) -> Bool { @has_excluded(paths.parent(path)) }

pub fn Project.excludes_file(self, path: Str) -> Bool {
  claim result == @has_excluded_file(path)

  @excludes(paths.parent(path))
}

// Returns those of the paths that aren't excluded, in their order.
pub fn Project.included(self, files: [Text]) -> Set<Text> {
  claim every path: Text {
    result.has(path) == (files.has(path) and not @has_excluded_file(path))
  }

  var found = Set<Text>()
  for path in files {
    if not @excludes_file(path) { found.add(path) }
  }

  found
}

// Whether a file that was once listed no longer is, and would count if it were.
pub spec fn Project.has_lost(self, path: Str) -> Bool {
  not @files.has(path) and not @has_excluded_file(path)
}

pub fn Project.lost(self, files: [Text]) -> Set<Text> {
  claim every path: Text { result.has(path) == (files.has(path) and @has_lost(path)) }

  @included(files.filter(path => not @files.has(path)))
}

fn add_endings(edit by_ending: Map<Text, List<Text>>, file: Str) {
  claim every ending: Text, other: Text {
    is_under(by_ending, ending, other)
      == (is_under(old by_ending, ending, other)
        or (other == file and paths.has_ending(file, ending)))
  }

  endings = paths.endings(file)
  for at, next in endings {
    invariant every ending: Text, other: Text {
      is_under(by_ending, ending, other)
        == (is_under(old by_ending, ending, other) or (other == file and endings[..at].has(ending)))
    }

    by_ending.get_or_insert(next, []).push(file)
  }
}

// Why a path is left unmatched, or the file that it means.
pub type Match = file(Text) | unknown | ambiguous(List<Text>)

// The path ends with the file's, or it's relative and the file's ends with all of its names.
spec fn ends_alike(path: Str, file: Str) -> Bool {
  paths.has_ending(path, file)
    or (not path.starts_with("/") and any whole: Text {
      is_longest_ending(path, whole) and paths.has_ending(file, whole)
    })
}

spec fn is_longest_ending(path: Str, whole: Str) -> Bool {
  paths.has_ending(path, whole) and every ending: Text {
    if paths.has_ending(path, ending) { ending.size <= whole.size }
  }
}

// Whether one clean path could mean a listed file. Roots overrule endings.
spec fn Project.reaches(self, path: Str, file: Str) -> Bool {
  opaque

  @files.has(file)
    and if any root in @roots { paths.below(root.prefix, path) is not none } {
      any root in @roots {
        paths.below(root.prefix, path) is some(rest) and paths.join(root.folder, rest) == file
      }
    } else {
      ends_alike(path, file)
        and not (path.starts_with("/") and any root in @roots { root.prefix.starts_with("/") })
    }
}

spec fn Project.reaches_from(self, sources: [Text], path: Str, file: Str) -> Bool {
  any source in sources { @reaches(paths.join(paths.clean(source), path), file) }
}

spec fn Project.could_mean(self, sources: [Text], path: Str, file: Str) -> Bool {
  if sources.is_empty() {
    @reaches(paths.clean(path), file)
  } else {
    @reaches_from(sources, paths.clean(path), file)
  }
}

// `sources` are the folders that the report says its relative paths may start in.
pub fn Project.find(self, sources: [Text], path: Str) -> Match {
  // A path is matched exactly when it could mean one listed file and no other.
  claim match result {
    :file(file) => every other: Text { @could_mean(sources, path, other) == (other == file) }
    :unknown => every other: Text { not @could_mean(sources, path, other) }
    :ambiguous(files) => (every other: Text {
      @could_mean(sources, path, other) == files.has(other)
    }) and any other in files { other != files[0] }
  }

  decide(@candidates(sources, path))
}

fn decide(take candidates: List<Text>) -> Match {
  claim match result {
    :file(file) => (old candidates).has(file) and every other in old candidates { other == file }
    :unknown => (old candidates).is_empty()
    :ambiguous(files) => files == old candidates and any other in files { other != files[0] }
  }

  first = candidates.first() else return :unknown
  if candidates.all(other => other == first) { :file(first) } else { :ambiguous(candidates) }
}

// Returns every listed file that the path could mean, in order.
pub fn Project.candidates(self, sources: [Text], path: Str) -> List<Text> {
  claim every file: Text { result.has(file) == @could_mean(sources, path, file) }

  cleaned = paths.clean(path)
  var files = if sources.is_empty() { @matching(cleaned) } else { @matching_in(sources, cleaned) }
  files.sort()
  files.dedup()
  files
}

fn Project.matching_in(self, sources: [Text], path: Str) -> List<Text> {
  claim every file: Text { result.has(file) == @reaches_from(sources, path, file) }

  var files = List<Text>()
  for source in sources {
    files.append(@matching(paths.join(paths.clean(source), path)))
  }

  files
}

fn Project.matching(self, path: Str) -> List<Text> {
  claim every file: Text { result.has(file) == @reaches(path, file) }

  rooted = @roots.filter_map(root => paths.join(root.folder, try paths.below(root.prefix, path)))
  if not rooted.is_empty() { return rooted.filter(file => @files.has(file)) }

  // Once the checkouts are known, a path outside them is a library's, however it ends.
  if paths.is_absolute(path) and @roots.any(root => paths.is_absolute(root.prefix)) { return [] }
  @matching_ending(path)
}

// A machine may put its own folders before a file's path. A relative path may also start below the
// top of the project, as a Java package's does.
fn Project.matching_ending(self, path: Str) -> List<Text> {
  claim every file: Text {
    result.has(file) == (@files.has(file) and ends_alike(path, file))
  }

  endings = paths.endings(path)
  var files = List<Text>()
  for ending in endings {
    if @files.has(ending) { files.push(ending) }
  }

  if not paths.is_absolute(path) and endings.first() is some(whole) {
    if @by_ending.get(whole) is some(longer) { files.extend(longer) }
  }

  files
}

// With no --root, a path that ends like two listed files is never given to either.
pub proof fn is_never_guessed(project: Project, path: Str, one: Str, another: Str) {
  require project.roots.is_empty(),
    project.files.has(one),
    project.files.has(another),
    one != another
  claim if ends_alike(paths.clean(path), one) and ends_alike(paths.clean(path), another) {
    project.find([], path) is :ambiguous(files) and files.has(one) and files.has(another)
  }
}
