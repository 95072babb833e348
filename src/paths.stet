// Paths as text, written by any kind of machine. Nothing here looks at a disk.

// The folder that holds the whole project.
pub const top = "."

// Gives each path one spelling: forward slashes, no empty names or ".", and ".." only at the start
// of a relative path. An absolute path starts with a slash, so `c:\ci` becomes "/C:/ci".
pub fn clean(path: Str) -> Text {
  var slashed = without_long_prefix(path.trim_prefix("file://").replace("\\", "/"))
  if starts_with_drive(slashed.trim_prefix("/")) {
    (drive, rest) = slashed.trim_prefix("/").cut(':')
    slashed = "/{drive.upper_ascii()}:{rest else ""}"
  }

  var names = List<Str>()
  for name in slashed.split('/') {
    if name == "" or name == "." { continue }
    if name != ".." {
      names.push(name)
    } else if names.last() is some(last) and last != ".." {
      _ = names.pop()
    } else if not is_absolute(slashed) {
      names.push(name)
    }
  }

  joined = names.join("/")
  if is_absolute(slashed) { "/{joined}" } else if names.is_empty() { top } else { joined }
}

// Windows may write "C:/w" as "//?/C:/w", and "//server/share" as "//?/UNC/server/share".
fn without_long_prefix(take path: Text) -> Text {
  rest = path.strip_prefix("//?/") else return path
  if rest.strip_prefix("UNC/") is some(share) { return "//{share}" }
  if starts_with_drive(rest) { rest } else { path }
}

fn starts_with_drive(path: Str) -> Bool {
  path.bytes is [letter, ':'] | [letter, ':', '/', ..] and letter.is_letter()
}

// The rest of these take clean paths.

pub fn is_absolute(path: Str) -> Bool { path.starts_with("/") }

// Whether a path starts at the top of the project and stays inside it.
pub fn is_inside(path: Str) -> Bool {
  not is_absolute(path) and path != ".." and not path.starts_with("../")
}

pub fn join(folder: Str, path: Str) -> Text {
  if is_absolute(path) { path } else { clean("{folder}/{path}") }
}

// Returns the rest of a path that starts in `folder`.
pub fn below(folder: Str, path: Str) -> Str? {
  claim if folder != top and not folder.ends_with("/") {
    (result is not none) == (folder != path and holds(folder, path))
      and if result is some(rest) { path.bytes == folder.bytes + "/".bytes + rest.bytes }
  }

  // Every relative path starts in ".", wherever it goes from there.
  claim if folder == top and path != top {
    result == if is_absolute(path) { none } else { path }
  }

  if path == folder { return none }
  if folder == top {
    return if is_absolute(path) { none } else { path }
  }

  (try path.strip_prefix(folder.trim_suffix("/"))).strip_prefix("/")
}

// Whether a path ends with these whole names, the first of which is a real name and not "..".
pub spec fn has_ending(path: Str, ending: Str) -> Bool {
  start = path.size - ending.size
  start >= 0
    and path.bytes[start..] == ending.bytes
    and (start == 0 or path[start - 1] == '/')
    and ending.cut('/').0 != ""
    and ending.cut('/').0 != ".."
}

// Returns "a/b/c", "b/c" and "c" for any of "a/b/c", "/a/b/c" and "../a/b/c".
pub fn endings(path: Str) -> List<Str> {
  claim every ending: Text { result.has(ending) == has_ending(path, ending) }
  claim every ending in result { ending.size <= result[0].size }

  var found = List<Str>(), rest = path
  loop {
    invariant rest.size <= path.size and path.bytes[path.size - rest.size..] == rest.bytes
    invariant rest.size == path.size or path[path.size - rest.size - 1] == '/'
    invariant every ending: Text {
      found.has(ending) == (has_ending(path, ending) and ending.size > rest.size)
    }

    (name, after) = rest.cut('/')
    if name != "" and name != ".." { found.push(rest) }
    rest = after else return found
  }
}

pub fn parent(path: Str) -> Str {
  // The folders that hold a file's parent are just those that its path starts with.
  claim every folder: Text {
    holds(folder, result) == (folder == top or (folder != path and holds(folder, path)))
  }

  (folder, name) = path.cut_last('/')
  if name is none { top } else { folder }
}

// Whether `inner` is `folder`, or is somewhere below it. So "a" holds "a/b", but not "ab".
pub spec fn holds(folder: Str, inner: Str) -> Bool {
  folder == top
    or folder == inner
    or (folder.size < inner.size
      and inner[folder.size] == '/'
      and inner.bytes[..folder.size] == folder.bytes)
}

// Returns the folder itself, and each one above it as far as the top of the project.
pub fn folders_holding(folder: Str) -> List<Str> {
  claim every other: Text {
    result.count(each => each == other) == if holds(other, folder) { 1 } else { 0 }
  }

  var found = List<Str>(), rest = folder
  loop {
    invariant holds(rest, folder)
    invariant every other: Text {
      found.count(each => each == other)
        == if holds(other, folder) and not holds(other, rest) { 1 } else { 0 }
    }

    found.push(rest)
    if rest == top { return found }
    rest = parent(rest)
  }
}

// Returns each folder that has one of the files in it or below it.
pub fn folders_above(files: Set<Text>) -> Set<Text> {
  claim every folder: Text {
    result.has(folder) == (any path in files { holds(folder, parent(path)) })
  }

  var found = Set<Text>()
  for path in files { add_with_those_above(edit found, parent(path)) }
  found
}

pub fn add_with_those_above(edit folders: Set<Text>, folder: Str) {
  claim every other: Text {
    folders.has(other) == ((old folders).has(other) or holds(other, folder))
  }

  for holder in folders_holding(folder) { folders.add(holder) }
}

// Sorts the top first, and each folder directly before those inside it.
pub fn tree_order(folder: Str) -> Text {
  if folder == top { "" } else { folder.replace("/", "\0") }
}

expect clean("./a//b/../c.go") == "a/c.go"
expect clean("../../a/../b") == "../../b"
expect clean("/../a/") == "/a"
expect clean("a/..") == top
expect clean("") == top
expect clean(`c:\ci\a.cs`) == "/C:/ci/a.cs"
expect clean("file:///c:/ci/a.cs") == "/C:/ci/a.cs"
expect clean(`\\?\Volume1\a.cs`) == "/?/Volume1/a.cs"
expect clean("a:b/c") == "a:b/c"
expect join("/ci/build", "../a.c") == "/ci/a.c"
expect join("/ci", "/usr/a.h") == "/usr/a.h"
expect below("/ci", "/ci/a") == "a" and below("/ci", "/ci2/a") is none
expect below("/", "/a") == "a" and below("/", "a") is none
expect below(top, "a") == "a" and below(top, "/a") is none and below(top, "../a") == "../a"
expect below("/", "/") is none and below(top, top) is none and below("/ci", "/ci") is none
expect endings("../a/b").join(" ") == "a/b b"
expect endings("/a/b").join(" ") == "a/b b"
expect folders_holding("a/b").join(" ") == "a/b a ."
expect folders_holding(top).join(" ") == "."
