// Recognizing a move, and settling it.
import server/scenarios { CommandResult, write_file }
import ../main { check, check_tree, with_command }

test "a moved file counts in its old folder until both folders can do without that" with scenarios {
  with_command(() => {
    _ = check_tree("a/good.go=111 a/poor.go=10 b/other.go=1110")
    expect check_tree("b/good.go=111 a/poor.go=10 b/other.go=1110") == CommandResult {
      stdout: """
        Moved: a/good.go to b/good.go
        Still counted in a: b/good.go
        Folder      Coverage      Standard  Result
        .       77.77% (7/9)  77.77% (7/9)  held
        a       80.00% (4/5)  80.00% (4/5)  held
        b       75.00% (3/4)  75.00% (3/4)  held
        PASS: no folder is below its standard. Updated the baseline.

        """,
    }

    expect check_tree("b/good.go=111 a/poor.go=11 b/other.go=1110") == CommandResult {
      stdout: """
        Folder       Coverage      Standard  Result
        .        88.88% (8/9)  77.77% (7/9)  improved
        a       100.00% (2/2)  80.00% (4/5)  improved
        b        85.71% (6/7)  75.00% (3/4)  improved
        PASS: no folder is below its standard. Updated the baseline.

        """,
    }
  })
}

test "a move that a saved baseline has waiting settles once both folders can do without it"
    with scenarios {
  with_command(() => {
    saved = """
      \{"standards": \{
        ".": \{"covered": 7, "lines": 9},
        "a": \{"covered": 4, "lines": 5},
        "b": \{"covered": 3, "lines": 4}
      }, "files": \{
        "a/poor.py": \{"lines": 2, "fingerprint": "0f585dd518ed0644", "counted_in": null},
        "b/good.py": \{"lines": 3, "fingerprint": "7b0b5ea3ff36958c", "counted_in": "a"},
        "b/other.py": \{"lines": 4, "fingerprint": "bac02613b6f9456c", "counted_in": null}
      }, "unmeasured": []}
      """
    write_file("base.json", saved)
    expect check_tree("a/poor.py=11 b/good.py=111 b/other.py=1110") == CommandResult {
      stdout: """
        Folder       Coverage      Standard  Result
        .        88.88% (8/9)  77.77% (7/9)  improved
        a       100.00% (2/2)  80.00% (4/5)  improved
        b        85.71% (6/7)  75.00% (3/4)  improved
        PASS: no folder is below its standard. Updated the baseline.

        """,
    }
  })
}

test "a file that was renamed and edited is followed with --moved" with scenarios {
  with_command(() => {
    _ = check_tree("a/x.go=11 a/y.go=0")
    unaided = check_tree("b/z.go=111 a/y.go=0", "--dry-run")
    expect unaided.exit_code == 1 and unaided.stdout.starts_with("No longer listed: a/x.go\n")
    for _ in 0..2 {
      expect check_tree("b/z.go=111 a/y.go=0", "--moved a/x.go=b/z.go").exit_code == 0
    }

    expect check("--moved a/y.go=b/z.go tree.xml") == CommandResult {
      exit_code: 2,
      stderr: "ratchet: --moved: a/y.go is still in the file list\n",
    }

    expect check("--moved a/x.go=b/q.go tree.xml")
      == CommandResult { exit_code: 2, stderr: "ratchet: --moved: b/q.go isn't in the file list\n" }
  })
}

test "a file with no lines isn't taken for one that moved elsewhere or was deleted" with scenarios {
  with_command(() => {
    _ = check_tree("a/x.py=110 a/init.py=0 b/init.py=")
    expect check_tree("a/z.py=110 c/x.py= b/init.py=").stdout
      .starts_with("No longer listed: a/init.py\nMoved: a/x.py to a/z.py\nFolder ")
  })
}

// This is a limit that README.md gives. Had a/old.js really been renamed, the input would be the
// same.
test "an unrelated file with a deleted one's lines is taken for it, and every run says so"
    with scenarios {
  with_command(() => {
    _ = check_tree("a/old.js=000 a/kept.js=1 b/full.js=11")
    judged = """
      Still counted in a: b/new.js
      Folder       Coverage       Standard  Result
      .        50.00% (3/6)   50.00% (3/6)  held
      a        25.00% (1/4)   25.00% (1/4)  held
      b       100.00% (2/2)  100.00% (2/2)  held
      PASS: no folder is below its standard.
      """
    expect check_tree("a/kept.js=1 b/full.js=11 b/new.js=000")
      == CommandResult { stdout: "Moved: a/old.js to b/new.js\n{judged} Updated the baseline.\n" }
    expect check("tree.xml") == CommandResult { stdout: "{judged} The baseline is unchanged.\n" }
  })
}

test "a deletion that's saved first isn't taken for a move" with scenarios {
  with_command(() => {
    _ = check_tree("a/old.js=000 a/kept.js=1 b/full.js=11")
    _ = check_tree("a/kept.js=1 b/full.js=11")
    expect check_tree("a/kept.js=1 b/full.js=11 b/new.js=000").stdout
      .contains("b        40.00% (2/5)  100.00% (2/2)  SLIPPED")
  })
}

test "a deleted file isn't taken to have moved to a namesake that was always there" with scenarios {
  with_command(() => {
    _ = check_tree("a/index.js=10 a/x.js=10 docs/index.js")
    expect check_tree("a/x.js=10 docs/index.js") == CommandResult {
      stdout: """
        No longer listed: a/index.js
        Folder      Coverage      Standard  Result
        .       50.00% (1/2)  50.00% (2/4)  held
        a       50.00% (1/2)  50.00% (2/4)  held
        PASS: no folder is below its standard. Updated the baseline.

        """,
    }
  })
}

test "a namesake that was always there doesn't hide that a file moved and lost its report"
    with scenarios {
  with_command(() => {
    _ = check_tree("a/index.js=00 a/x.js=10 docs/index.js")
    expect check_tree("b/index.js a/x.js=10 docs/index.js") == CommandResult {
      stdout: """
        Moved: a/index.js to b/index.js
        Missing from every report: b/index.js, so its lines count as not covered
        Folder      Coverage      Standard  Result
        .       25.00% (1/4)  25.00% (1/4)  held
        a       50.00% (1/2)  25.00% (1/4)  improved
        b        0.00% (0/2)             -  new
        PASS: no folder is below its standard. Updated the baseline.

        """,
    }
  })
}
