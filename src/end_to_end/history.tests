// What the baseline keeps of each folder's last good run.
import json
import server/scenarios { read_file }
import ../baseline { Baseline }
import ../main { check_tree, saved_deletions, with_command }

// Returns the JSON that the baseline has for a file's past.
fn saved_past(path: Str) -> Text {
  json.encode(Baseline.decode(read_file("base.json")?.bytes).files[path].was)
}

test "the baseline names folders in a file's past only while their last good runs differ"
    with scenarios {
  with_command(() => {
    _ = check_tree("a/b/x.py=10 a/y.py=11 a/old.py=1 z/z.py=11")
    expect saved_past("a/b/x.py") == `"1/2"`
    expect check_tree("a/b/x.py=11 a/y.py=00 z/z.py=11").exit_code == 1
    expect saved_past("a/b/x.py")
      == `[{"from":"a/b","up_to":"a/b","counts":"2/2"},{"from":"a","up_to":".","counts":"1/2"}]`
    expect saved_past("a/y.py") == `"2/2"` and saved_past("z/z.py") == `"2/2"`
    expect saved_deletions() == `{"a/old.py":["1/1"]}`
    expect check_tree("a/b/x.py=11 a/y.py=11 z/z.py=11").exit_code == 0
    expect saved_past("a/b/x.py") == `"2/2"` and saved_deletions() == `{}`
  })
}

test "a run that changes no standard and no size is saved only if a last good run's counts change"
    with scenarios {
  with_command(() => {
    _ = check_tree("a/x.py=110 a/y.py=100 z/z.py=1")
    (files, ending) = each(
      ("a/x.py=011 a/y.py=001 z/z.py=1", "The baseline is unchanged.\n"),
      ("a/x.py=100 a/y.py=100 z/z.py=1", "The baseline is unchanged.\n"),
      ("a/x.py=110 a/y.py=100 z/z.py=0", "The baseline is unchanged.\n"),
      ("a/x.py=100 a/y.py=110 z/z.py=1", "Updated the baseline.\n"),
      ("a/x.py=100 a/y.py=110 z/z.py=0", "Updated the baseline.\n"),
    )
    expect check_tree(files).stdout.ends_with(ending)
  })
}

test "a last good run that every folder shares adds at most half to the baseline, at any depth"
    with scenarios {
  with_command(() => {
    (depth, per_folder) = each((0, 1), (1, 60), (30, 1), (30, 60))
    names = List.filled_by(60, at => "{at / per_folder}/".repeat(depth) + "{at}")
    _ = check_tree(names.map(name => "{name}=1111111111").join(" "))

    // Every folder slips, and every file changes its size.
    if each(false, true) { _ = check_tree(names.map(name => "{name}=10").join(" ")) }
    saved = read_file("base.json") else panic("the first run saves a baseline")
    rest = saved.lines().filter(line => not line.contains(`"was": "10/10"`))
    expect rest.size == saved.lines().size - names.size
    expect saved.size * 2 <= rest.join("\n").size * 3
  })
}
