// Runs that fail with a doubtful move, and those that follow them.
import server/scenarios { CommandResult, write_file }
import ../main { check, check_tree, saved_standards, with_command }

test "a tie between two moves fails the run, and saves only sizes, until one is stated"
    with scenarios {
  with_command(() => {
    _ = check_tree("a/x.js=11 a/y.js=0")
    tied = check_tree("b/x.js=11 c/x.js=11 a/y.js=0")
    expect tied.exit_code == 1 and tied.stdout.ends_with("Updated the baseline.\n")
    expect saved_standards() == Map.of_pairs([(".", (2, 3)), ("a", (2, 3))])
    expect check("tree.xml").stdout.ends_with("The baseline is unchanged.\n")
    expect tied.stdout.starts_with("No longer listed: a/x.js\nIf a file that's no longer listed")
    expect check("--moved a/x.js=b/x.js tree.xml").exit_code == 0
  })
}

test "--moved still works after the unrecognized move has failed a run" with scenarios {
  with_command(() => {
    _ = check_tree("a/x.go=11 a/y.go=0 b/w.go=0")
    expect check_tree("b/z.go=111 a/y.go=0 b/w.go=0").exit_code == 1
    expect check("--moved a/x.go=b/z.go tree.xml").exit_code == 0
  })
}

test "--moved still works after a renamed file that lost its report has failed a run"
    with scenarios {
  with_command(() => {
    _ = check_tree("a/x.go=11 a/y.go=0 b/w.go=0")
    expect check_tree("b/z.go a/y.go=0 b/w.go=0").exit_code == 1
    expect check_tree("b/z.go=11 a/y.go=0 b/w.go=0", "--moved a/x.go=b/z.go").exit_code == 0
  })
}

test "--moved still works after a namesake was taken for a file that lost its report"
    with scenarios {
  with_command(() => {
    _ = check_tree("a/x.go=1100 b/w.go=1 q/y.go=0000")
    others = "c/x.go=10 b/w.go=1 q/y.go=0000"
    renamed = each("b/z.go", "b/z.go=")
    guessed = check_tree("{renamed} {others}")
    expect guessed.exit_code == 1 and guessed.stdout.starts_with("Moved: a/x.go to c/x.go\n")
    expect check_tree("b/z.go=1100 {others}", "--moved a/x.go=b/z.go").exit_code == 0
  })
}

test "--moved still works after a wrong guess has failed a run" with scenarios {
  with_command(() => {
    _ = check_tree("a/x.go=11 a/y.go=0 b/w.go=0")
    guessed = check_tree("b/z.go=111 c/x.go=0 a/y.go=0 b/w.go=0")
    expect guessed.exit_code == 1 and guessed.stdout.starts_with("Moved: a/x.go to c/x.go\n")
    expect check("--moved a/x.go=b/z.go tree.xml").exit_code == 0
  })
}

test "a --moved that does nothing doesn't let a wrong guess be saved" with scenarios {
  with_command(() => {
    _ = check_tree("a/x.go=11 a/y.go=0 b/w.go=0")
    mistyped = check_tree("b/z.go=111 c/x.go=0 a/y.go=0 b/w.go=0", "--moved a/X.go=b/z.go")
    expect mistyped.exit_code == 1
    expect check("--moved a/x.go=b/z.go tree.xml").exit_code == 0
  })
}

test "a deletion alone doesn't hold back another folder's raise" with scenarios {
  with_command(() => {
    others = each("", "README.md")
    _ = check_tree("a/x.go=11 a/y.go=0 b/w.go=0 {others}")
    expect check_tree("a/y.go=0 b/w.go=1 {others}").stdout
      .ends_with("slipped. Updated the baseline.\n")
  })
}

test "a slip that no other pairing could explain doesn't hold back a raise" with scenarios {
  with_command(() => {
    _ = check_tree("a/x.go=11 a/y.go=1 b/w.go=0 c/v.go=1")
    (files, options) = each(
      ("d/x.go=10 a/y.go=1 c/v.go=1", ""),  // Only one file moved.
      ("d/x.go=11 d/y.go=1 c/v.go=0", ""),  // The slip is somewhere else.
      ("a/p.go=10 a/q.go=1 c/v.go=1", ""),  // They stayed in their folder.
      ("d/x.go=10 d/y.go=1 c/v.go=1", "--moved a/x.go=d/x.go --moved a/y.go=d/y.go"),
    )
    expect check_tree("{files} b/w.go=1", options).exit_code == 1
    expect check("tree.xml").stdout.contains("b       100.00% (1/1)  100.00% (1/1)  held")
  })
}

test "a doubtful move doesn't lose the gain of a folder that isn't involved" with scenarios {
  with_command(() => {
    _ = check_tree("a/k.py=111 a/x.py=1 a/y.py=11 z/z.py=100000")
    moves = """
      Moved: a/x.py to b/x.py
      Still counted in a: b/x.py
      Moved: a/y.py to b/y.py
      Still counted in a: b/y.py
      """
    expect check_tree("a/k.py=110 b/x.py=1 b/y.py=11 z/z.py=111111") == CommandResult {
      exit_code: 1,
      stdout: """
        {moves}
        If a file that's no longer listed has moved, pass --moved OLD=NEW.
        Folder        Coverage       Standard  Result
        .       91.66% (11/12)  58.33% (7/12)  not raised
        a         83.33% (5/6)  100.00% (6/6)  SLIPPED
        z        100.00% (6/6)   16.66% (1/6)  improved
        FAIL: 1 folder slipped. Updated the baseline.

        """,
    }

    stated = "--moved a/x.py=b/x.py --moved a/y.py=b/y.py"
    expect check_tree("a/k.py=111 b/x.py=1 b/y.py=11 z/z.py=100000", stated) == CommandResult {
      exit_code: 1,
      stdout: """
        {moves}
        Folder       Coverage       Standard  Result
        .       58.33% (7/12)  58.33% (7/12)  held
        a       100.00% (6/6)  100.00% (6/6)  held
        z        16.66% (1/6)  100.00% (6/6)  SLIPPED
        FAIL: 1 folder slipped. Updated the baseline.

        """,
    }
  })
}

test "deleting a covered file while adding a document doesn't lose another folder's gain"
    with scenarios {
  with_command(() => {
    _ = check_tree("a/x.py=11 a/y.py=0 z/z.py=10")
    expect check_tree("a/y.py=0 docs/new.md z/z.py=111").exit_code == 1

    // The baseline has z's new standard, and its file's new size.
    expect check_tree("a/y.py=0 docs/new.md z/z.py").stdout
      .contains("z       0.00% (0/3)  100.00% (3/3)  SLIPPED")
  })
}

test "after a doubtful move, a new file that loses its report is missing" with scenarios {
  with_command(() => {
    _ = check_tree("a/old.py=10 a/x.py=1110")
    judged = """
      If a file that's no longer listed has moved, pass --moved OLD=NEW.
      Folder      Coverage      Standard  Result
      .       42.85% (3/7)  66.66% (4/6)  SLIPPED
      a       42.85% (3/7)  66.66% (4/6)  SLIPPED
      FAIL: 2 folders slipped.
      """
    gone = "No longer listed: a/old.py\n"
    missing = "Missing from every report: a/new.py, so its lines count as not covered\n"
    failed = check_tree("a/new.py=000 a/x.py=1110")
    (options, saving) = each(("", "is unchanged"), ("--dry-run", "wasn't saved"))
    expect check_tree("{each("a/new.py", "a/new.py=")} a/x.py=1110", options)
      == CommandResult { exit_code: 1, stdout: "{gone}{missing}{judged} The baseline {saving}.\n" }
    expect failed
      == CommandResult { exit_code: 1, stdout: "{gone}{judged} Updated the baseline.\n" }
    expect check_tree("b/new.py=110 a/x.py=1110", "--moved a/old.py=b/new.py").exit_code == 0
  })
}

test "after a doubtful move, a file that grew and loses its report keeps its size" with scenarios {
  with_command(() => {
    _ = check_tree("a/x.py=1110 a/y.py=00 a/old.py=00")
    failed = check_tree("a/x.py=1110 a/y.py=0000000000 README.md")
    expect check_tree("a/x.py=1110 a/y.py README.md").stdout
      .contains("a       21.42% (3/14)  37.50% (3/8)  SLIPPED")
    expect failed.stdout.ends_with("slipped. Updated the baseline.\n")
  })
}

test "a size that a doubtful run measured outlasts a move, an exclusion or the end of the doubt"
    with scenarios {
  with_command(() => {
    _ = check_tree("a/old.py=10 a/x.py=1110")
    _ = check_tree("a/x.py=1110 n/new.py=000")
    (files, options) = each(
      ("m/new.py", ""),
      ("m/new.py a/old.py=10", ""),
      ("m/new.py n/new.py", "--exclude n"),
      ("n/new.py a/old.py=00", "--exclude n"),
      ("n/new.py a/other.py=0", "--exclude n"),
    )
    _ = check_tree("a/x.py=1110 {files}", options)
    expect check("tree.xml").stdout.contains(" (0/3) ")
  })
}

test "a new file that a doubtful move left pending keeps its size as it moves and loses its report"
    with scenarios {
  with_command(() => {
    saved = """
      \{"standards": \{
        ".": \{"covered": 4, "lines": 6},
        "a": \{"covered": 4, "lines": 6}
      }, "files": \{
        "a/old.py": \{"lines": 2, "fingerprint": "0f585dd518ed0644", "counted_in": null},
        "a/x.py": \{"lines": 4, "fingerprint": "bac02613b6f9456c", "counted_in": null}
      }, "unmeasured": [], "pending": \{
        "n/new.py": \{"lines": 3, "fingerprint": "7b0b5ea3ff36958c", "counted_in": null}
      }}
      """
    write_file("base.json", saved)
    expect check_tree("a/x.py=1110 m/new.py", "--dry-run") == CommandResult {
      exit_code: 1,
      stdout: """
        No longer listed: a/old.py
        Missing from every report: m/new.py, so its lines count as not covered
        If a file that's no longer listed has moved, pass --moved OLD=NEW.
        Folder      Coverage      Standard  Result
        .       42.85% (3/7)  66.66% (4/6)  SLIPPED
        a       75.00% (3/4)  66.66% (4/6)  not raised
        m        0.00% (0/3)             -  new
        FAIL: 1 folder slipped. The baseline wasn't saved.

        """,
    }
  })
}
