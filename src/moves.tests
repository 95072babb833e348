// Reads "path=fingerprint", or just "path" for a file that no report mentions.
fn candidates(files: Str) -> List<Candidate> {
  files.words().map(word => {
    (path, fingerprint) = word.cut('=')
    Candidate { path, fingerprint }
  })
}

fn moved(origins: Str, destinations: Str, stated: [(Text, Text)] = []) -> Text {
  old_paths = find(candidates(origins), candidates(destinations), stated)
  old_paths.map((to, from) => "{from}>{to}").sorted().join(" ")
}

test "a file is followed if it keeps its name or its lines" {
  expect moved("a/x.go=1", "b/x.go=2 b/y.go=3") == "a/x.go>b/x.go"
  expect moved("a/x.go=1", "b/y.go=1 b/z.go=2") == "a/x.go>b/y.go"
  expect moved("a/x.go=1", "b/y.go=2") == ""
}

test "files of one name are told apart by their lines, or else by their folders" {
  expect moved("a/mod.rs=1 b/mod.rs=2", "c/mod.rs=2 d/mod.rs=1")
    == "a/mod.rs>d/mod.rs b/mod.rs>c/mod.rs"
  expect moved("p/a/m.rs=1 p/b/m.rs=2", "q/b/m.rs=3 q/a/m.rs=4")
    == "p/a/m.rs>q/a/m.rs p/b/m.rs>q/b/m.rs"
}

test "a tie is no move" {
  expect moved("a/x.go=1", "b/x.go=1 c/x.go=1") == ""
  expect moved("a/x.go=1 b/x.go=1", "c/x.go=1") == ""
}

test "a file that no report mentions is the last choice" {
  expect moved("a/x.go=1", "b/x.go") == "a/x.go>b/x.go"
  expect moved("a/x.go=1", "docs/a/x.go b/x.go=2") == "a/x.go>b/x.go"
}

test "a file that was listed before is a choice only if it's now measured, or is stated" {
  origins = candidates("a/x.go=1")
  idle = Candidate { path: "b/x.go", fingerprint: none, was_unmeasured: true }
  found: Map<Text, Text> = Map.of_pairs([("b/x.go", "a/x.go")])
  expect find(origins, [idle], []).is_empty()
  expect find(origins, [idle], [("a/x.go", "b/x.go")]) == found
  expect find(origins, [Candidate { ..idle, fingerprint: "2" }], []) == found
}

test "a stated move overrules the evidence" {
  expect moved("a/x.go=1", "b/x.go=1 c/y.go=2", [("a/x.go", "c/y.go")]) == "a/x.go>c/y.go"
}

type Name = a | b | c
type Sketch = List<(Name, Name, Name?)>

fn sketched(top: Str, files: Sketch) -> List<Candidate> {
  by_path = Map.of(files, ((folder, name, lines)) => ("{top}/{folder}/{name}", lines))
  by_path.map((path, lines) => Candidate { path, fingerprint: lines.map(name => "{name}") })
}

test "no file moves to two places, and the lists' order doesn't matter" (
  before: Sketch,
  after: Sketch,
) {
  origins = sketched("old", before)
  destinations = sketched("new", after)
  old_paths = find(origins, destinations, [])
  expect Set.of(old_paths.values()).size == old_paths.size
  expect find(origins.reversed(), destinations.reversed(), []) == old_paths
}
