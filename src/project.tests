fn listing(files: Str, roots: Str = "") -> Project {
  parsed = roots.words().map(root => Root.parse(root) else panic("a test's root is valid"))
  Project.parse(files.replace(" ", "\n"), parsed)
}

test "a list has lines or zero bytes, and any spelling of a path" {
  list = each("a/b.go\nc d.go", "\u{feff}.\\a\\b.go\r\n\r\nc d.go\r\na/b.go", "./a/b.go\0c d.go\0")
  expect Project.parse(list).files == Set.of(["a/b.go", "c d.go"])
}

test "a list is refused if its paths could never match" {
  path = each("/ci/a.go", "../a.go", `C:\a.go`, ".")
  expect Project.parse(path) fails :outside(_)
  expect Project.parse(`"caf\303\251.go"`) fails :quoted(_)
  expect Project.parse([0xff]) fails :not_utf8
}

test "an excluded folder takes in just what's below it, in any spelling" {
  var project = listing("gen/g.py gen/deep/h.py general/k.py a/gen/m.py gen.py")
  project.exclude(each("gen", "gen/", "./gen", `.\gen\`, "a/../gen"))
  project.exclude(each("gen", "gen/deep", "empty", "gen*", "*"))
  expect project.files.filter(path => project.excludes_file(path))
    == Set.of(["gen/g.py", "gen/deep/h.py"])
  expect project.excludes("gen") and not project.excludes(".")
}

test "only a folder inside the project can be excluded" {
  var project = listing("a/x.py")
  expect project.exclude(each(".", "", "./", "a/..")) fails :top
  expect project.exclude(each("a/x.py", "./a/x.py/")) fails :file
  expect project.exclude(each("/a", "/", `C:\a`, "..", "a/../../a")) fails :outside
  expect project.excluded.is_empty()
}

test "each machine's spelling finds the same file" {
  path = each(
    "/home/ci/shop/src/cart/total.go",
    `D:\a\shop\src\cart\total.go`,
    "example.com/shop/src/cart/total.go",
    "../src/cart/total.go",
    "cart/total.go",
  )
  expect listing("src/cart/total.go src/tax/total.go").find([], path) == :file("src/cart/total.go")
}

test "only whole names match, in the same case" {
  path = each("/ci/mycart/total.go", "art/total.go", "cart/Total.go", "/total.go", "", "/", "..")
  expect listing("cart/total.go").find([], path) == :unknown
}

test "a path that could mean two files means neither" {
  project = listing("a/util.go b/util.go main.go a/main.go")
  expect project.find([], "util.go") == :ambiguous(["a/util.go", "b/util.go"])
  expect project.find([], "/ci/a/main.go") == :ambiguous(["a/main.go", "main.go"])
}

test "a report's sources narrow a relative path" {
  project = listing("a/util.py b/util.py")
  expect project.find(["/ci/a", "/ci/c"], "util.py") == :file("a/util.py")
  expect project.find(["/ci/a", "/ci/b"], "util.py") == :ambiguous(["a/util.py", "b/util.py"])
  expect project.find(["/ci/a"], "/ci/b/util.py") == :file("b/util.py")
  expect project.find(["/usr/lib"], "util.py") == :unknown
}

test "a path under a root means just one thing" {
  project = listing("main.go a/main.go", `/ci c:\w\ /app=a . example.com/shop`)
  expect project.find([], each("/ci/main.go", `C:\w\main.go`, "main.go")) == :file("main.go")
  expect project.find([], each("/ci/a/main.go", "/app/main.go", "example.com/shop/a/main.go"))
    == :file("a/main.go")
  expect project.find(["/app"], "main.go") == :file("a/main.go")
  expect project.find([], "/ci/generated/main.go") == :unknown
}

test "an absolute root shuts out other absolute paths, but not relative ones" {
  expect listing("a/x.go", "/ci").find([], "/usr/lib/a/x.go") == :unknown
  expect listing("a/x.go", "/ci").find([], "x.go") == :file("a/x.go")
  expect listing("a/x.go", ".").find([], "/ci/a/x.go") == :file("a/x.go")
}

test "roots that overlap can leave a path ambiguous" {
  expect listing("x.go a/x.go", "/ci /ci/a").find([], "/ci/a/x.go")
    == :ambiguous(["a/x.go", "x.go"])
}

// With so few names, generated paths often share an ending.
type Name = a | b | ab
type Names = List<Name> where 1 <= it.size <= 3

fn spelled(names: [Name], separator: Str) -> Text { names.map(name => name.name).join(separator) }

fn has_ending(whole: [Name], ending: [Name]) -> Bool { whole.last_items(ending.size) == ending }

test "matching agrees with trying every file" (
  files: List<Names>,
  path: Names,
  start: Start,
  is_windows: Bool,
) {
  var expected = List<Text>()
  for file in files {
    if has_ending(path, file) or (not start.is_absolute and has_ending(file, path)) {
      expected.push_unique(spelled(file, "/"))
    }
  }

  project = listing(files.map(file => spelled(file, "/")).join(" "))
  written = start.prefix + spelled(path, if is_windows { "\\" } else { "/" })
  expect project.find([], written) == match expected[..] {
    [] => :unknown
    [file] => :file(file)
    else => :ambiguous(expected.sorted())
  }
}

table Start | prefix: Str | is_absolute: Bool {
  bare      | ""          | false
  here      | "./"        | false
  above     | "../"       | false
  slash     | "/"         | true
  drive     | `c:\`       | true
}

// The proofs take the cleaning and joining of paths as given, so this models them as lists of
// names.
type Step = a | b | ab | here | up | doubled

fn Step.written(self) -> Str {
  match self {
    :a => "a"
    :b => "b"
    :ab => "ab"
    :here => "."
    :up => ".."
    :doubled => "./"
  }
}

// Where the steps lead from an absolute folder. Nothing is above the machine's top.
fn walked(start: [Name], steps: [Step]) -> List<Name> {
  var names = copy start
  for step in steps {
    match step {
      :a => names.push(:a)
      :b => names.push(:b)
      :ab => names.push(:ab)
      :up => _ = names.pop()
      :here | :doubled => {}
    }
  }

  names
}

type Short = List<Name> where it.size <= 2
type Steps = List<Step> where 1 <= it.size <= 4

// Every path of up to two names, so that nearly any mistake leads to some other listed file.
const every_file: List<List<Name>> =
  Name.all.flat_map(first => [[first]] + Name.all.map(second => [first, second]))

test "roots and sources agree with walking the folders" (
  roots: List<(Short, Name?)>,
  sources: List<Short>,
  steps: Steps,
  is_windows: Bool,
) {
  if roots.is_empty() or sources.is_empty() { return }
  var expected = List<Text>()
  for source in sources {
    path = walked(source, steps)
    for (prefix, folder) in roots {
      if prefix.size >= path.size or path[..prefix.size] != prefix { continue }
      var file = copy path[prefix.size..]
      if folder is some(name) { file.insert(0, name) }
      if every_file.has(file) { expected.push_unique(spelled(file, "/")) }
    }
  }

  separator = if is_windows { "\\" } else { "/" }
  project = listing(
    every_file.map(file => spelled(file, "/")).join(" "),
    roots.map(((prefix, folder)) => "/{spelled(prefix, "/")}={folder?.name else "."}").join(" "),
  )
  written_sources = sources.map(source => separator + spelled(source, separator))
  expect project.candidates(written_sources, steps.map(step => step.written()).join(separator))
    == expected.sorted()
}

test "a relative path means the file that it leads to from its root, and none if it leaves" (
  start: Short,
  steps: Steps,
  has_source: Bool,
) {
  var has_left = false
  for at, step in steps {
    if step == :up and walked(start, steps[..at]).is_empty() { has_left = true }
  }

  file = walked(start, steps)
  if file == start and not has_left { return }  // This names the root's own folder, and no file.
  project =
    listing(every_file.map(names => spelled(names, "/")).join(" "), ".={spelled(start, "/")}")
  sources: List<Text> = if has_source { ["."] } else { [] }
  expect project.find(sources, steps.map(step => step.written()).join("/"))
    == if has_left or not every_file.has(file) { :unknown } else { :file(spelled(file, "/")) }
}

table Volume | plain: Str       | long: Str {
  drive      | `C:`             | `\\?\c:`
  other      | `d:`             | `\\?\D:`
  share      | `\\server\share` | `\\?\UNC\server\share`
  unc_host   | `\\UNC\server`   | `\\?\UNC\UNC\server`
}

data WindowsPath { volume: Volume, is_long: Bool, has_slashes: Bool }

fn WindowsPath.to(self, names: [Name]) -> Text {
  path = "{if @is_long { @volume.long } else { @volume.plain }}\\{spelled(names, "\\")}"
  if @has_slashes { path.replace("\\", "/") } else { path }
}

test "a Windows path is under a root just if they're on one volume, however each is spelled" (
  root: WindowsPath,
  written: WindowsPath,
  checkout: Short,
  file: Names,
) {
  project = listing(spelled(file, "/"), root.to(checkout))
  expected: Match = if root.volume == written.volume { :file(spelled(file, "/")) } else { :unknown }
  expect project.find([], written.to(checkout + file)) == expected
  expect project.find([written.to(checkout)], spelled(file, "\\")) == expected
}
