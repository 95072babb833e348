// Renamed folders, and the files that are added to them.
import server/scenarios { CommandResult }
import ../main { check, check_tree, notes_of, saved_standards, with_command }

// Returns where the file n still counts, in a run that fails elsewhere and so settles nothing.
fn waiting_folder(earlier: Str, later: Str, options: Str = "") -> Text? {
  _ = check_tree("{earlier} z/z=1111111")
  notes = notes_of(check_tree("{later} z/z=0000000", options))
  note = try notes.lines().first_where(line => line.ends_with("/n"))
  "{(try note.strip_prefix("Still counted in ")).cut(':').0}"
}

test "renaming a folder doesn't escape its standard" with scenarios {
  with_command(() => {
    _ = check_tree("a/x.go=11 b/y.go=000")
    expect check_tree("c/x.go=10 b/y.go=111").exit_code == 1
    expect check_tree("c/x.go=10 b/y.go=111").exit_code == 1
    expect check_tree("c/x.go=11 b/y.go=111").stdout.contains("c       100.00% (2/2)")
  })
}

test "a file that's added as its folder is renamed doesn't escape the standard" with scenarios {
  with_command(() => {
    _ = check_tree("a/x.py=1111 z/y.py=0000")
    files = "b/n.py=000 b/x.py=1111 z/y.py=1111"
    if each(false, true) { expect check_tree(files).exit_code == 1 }
    outcome = check_tree(files, "--dry-run --moved a/x.py=b/x.py")
    expect outcome.exit_code == 1
    expect notes_of(outcome)
      == "Still counted in a: b/n.py\nMoved: a/x.py to b/x.py\nStill counted in a: b/x.py\n"
  })
}

test "a file that's added as its folder is renamed counts in the old one until that settles"
    with scenarios {
  with_command(() => {
    _ = check_tree("a/x.py=1111 z/y.py=0000")
    expect check_tree("b/n.py=000 b/x.py=1111 z/y.py=1111", "--moved a/x.py=b/x.py")
      == CommandResult {
        exit_code: 1,
        stdout: """
          Still counted in a: b/n.py
          Moved: a/x.py to b/x.py
          Still counted in a: b/x.py
          Folder       Coverage       Standard  Result
          .       72.72% (8/11)   50.00% (4/8)  improved
          a        57.14% (4/7)  100.00% (4/4)  SLIPPED
          z       100.00% (4/4)    0.00% (0/4)  improved
          FAIL: 1 folder slipped. Updated the baseline.

          """,
      }

    expect check("tree.xml").stdout.ends_with("1 folder slipped. The baseline is unchanged.\n")
    expect notes_of(check_tree("b/n.py=111 b/x.py=1111 z/y.py=1111")) == ""
    expect saved_standards()["b"] == (7, 7)
  })
}

test "a well-tested file that's added as its folder is renamed counts toward the old standard"
    with scenarios {
  with_command(() => {
    _ = check_tree("a/x.py=1100")
    expect check_tree("b/x.py=1000 b/n.py=111") == CommandResult {
      stdout: """
        Moved: a/x.py to b/x.py
        Folder      Coverage      Standard  Result
        .       57.14% (4/7)  50.00% (2/4)  improved
        b       57.14% (4/7)             -  new
        PASS: no folder is below its standard. Updated the baseline.

        """,
    }
  })
}

test "a new file counts in the nearest renamed folder, at its place if that was there"
    with scenarios {
  with_command(() => {
    (earlier, later, folder) = each(
      ("a/x=1", "b/x=1 b/s/n=00000", "a"),
      ("a/s/x=1", "b/s/x=1 b/n=00000", "a"),
      ("a/s/x=1", "b/s/x=1 b/s/t/n=00000", "a/s"),
      ("a/x=1 a/s/gone=11", "b/x=1 b/s/n=00000", "a/s"),
      ("a/x=1 c/y=11", "b/x=1 b/s/y=11 b/s/n=00000", "c"),
      ("a/x=1", "b/a/x=1 b/a/n=00000", "a"),
      ("a/x=1 b/n", "b/x=1 b/n=00000", "a"),
    )
    expect waiting_folder(earlier, later) == folder
  })
}

test "a new file counts where it lies unless just one folder was renamed to hold it"
    with scenarios {
  with_command(() => {
    (earlier, later) = each(
      ("a/x=1 a/s/README", "b/x=1 a/s/README b/n=00000"),  // A listed file is left.
      ("a/x=1", "b/n=00000"),                              // Nothing was followed.
      ("a/x=1 a/y=11", "b/x=1 c/y=11 b/n=00000"),          // The files went separate ways.
      ("a/x=1 a/y=11", "b/x=1 b/w=11 b/n=00000"),          // One changed its name.
      ("a/x=1", "b/ax=1 b/n=00000"),
      ("a/x=1 b/y=11", "b/x=1 b/y=11 b/n=00000"),                  // The new folder has a standard.
      ("a/x=1", "b/a/x=1 b/n=00000"),                              // The file is above it.
      ("a/x=1 c/y=11 d/w=111", "b/x=1 b/y=11 b/w=111 b/n=00000"),  // Several took the name.
      ("a/x=1 c/y=11 d/w=111", "b/s/x=1 b/s/y=11 b/w=111 b/s/n=00000"),
    )
    expect waiting_folder(earlier, later) is none
  })
}

test "a folder isn't renamed from or to an excluded one" with scenarios {
  with_command(() => {
    expect waiting_folder("a/x=1", "b/x=1 b/n=00000", each("--exclude a", "--exclude b")) is none
  })
}

test "a move that has to wait doesn't leave a renamed folder without a standard" with scenarios {
  with_command(() => {
    _ = check_tree("a/good.go=111 a/poor.go=10 p/x.go=11111 q/y.go=0000")
    _ = check_tree("b/good.go=111 a/poor.go=10 p/x.go=11111 q/y.go=0000")
    _ = check_tree("b/good.go=111 a/poor.go=10 r/x.go=11111 q/y.go=0000")
    outcome = check_tree("b/good.go=111 a/poor.go=10 r/x.go=11111 r/new.go=0 q/y.go=1110")
    expect outcome.exit_code == 1
    expect outcome.stdout.starts_with("Still counted in a: b/good.go\nFolder ")
    expect outcome.stdout.contains("83.33% (5/6)  100.00% (5/5)  SLIPPED")
  })
}
