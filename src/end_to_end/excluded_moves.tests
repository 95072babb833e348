// Files that move into, out of or within an excluded folder.
import server/scenarios { CommandResult, write_file }
import ../main { check, check_tree, notes_of, printed_totals, saved_standards, with_command }

test "excluded files that are deleted or renamed get no note, and make no slip doubtful"
    with scenarios {
  with_command(() => {
    _ = check_tree("a/x=11 z/z=00 gen/g=000 gen/h=0000", each("", "--exclude gen"))
    _ = check_tree("a/x=11 z/z=00 gen/g=000 gen/h=0000", "--exclude gen")
    regenerated = each("", "gen/n=0", "gen/p/g=000 gen/p/h=0000", "gen/p/g gen/n")
    expect check_tree("a/x=10 z/z=11 {regenerated}", "--exclude gen") == CommandResult {
      exit_code: 1,
      stdout: """
        Folder       Coverage       Standard  Result
        .        75.00% (3/4)   50.00% (2/4)  improved
        a        50.00% (1/2)  100.00% (2/2)  SLIPPED
        z       100.00% (2/2)    0.00% (0/2)  improved
        FAIL: 1 folder slipped. Updated the baseline.

        """,
    }

    expect notes_of(check_tree("a/x=00 z/z=11 gen/q/g=000 gen/m=0", "--exclude gen")) == ""
  })
}

test "a doubtful move doesn't hold a folder back for the excluded files below it" with scenarios {
  with_command(() => {
    _ = check_tree("a/x=11 a/y=0 z/z=00 z/gen/g=0", "--exclude z/gen")
    regenerated = each("z/gen/g=0", "z/gen/h=0")
    outcome = check_tree("a/y=0 b/n=000 z/z=11 {regenerated}", "--exclude z/gen")
    expect outcome.stdout.contains("pass --moved") and saved_standards()["z"] == (2, 2)
  })
}

test "moving a file into an excluded folder is a deletion, with no doubt about it" with scenarios {
  with_command(() => {
    _ = check_tree("a/x=111 a/y=10")
    (arrived, options) = each(("gen/x=111", ""), ("gen/n=1111", ""), ("gen/n", "--moved a/x=gen/n"))
    outcome = check_tree("{arrived} a/y=10", "--exclude gen {options}")
    expect outcome.exit_code == 1 and notes_of(outcome) == "No longer listed: a/x\n"
    expect check_tree("gen/x=000 a/y=11", "--exclude gen") == CommandResult {
      stdout: """
        Folder       Coverage      Standard  Result
        .       100.00% (2/2)  80.00% (4/5)  improved
        a       100.00% (2/2)  80.00% (4/5)  improved
        PASS: no folder is below its standard. Updated the baseline.

        """,
    }
  })
}

test "an untested file that moves into an excluded folder is left out at once" with scenarios {
  with_command(() => {
    _ = check_tree("a/x=000 a/y=10")
    outcome = check_tree("gen/x=000 a/y=10", "--exclude gen")
    expect outcome.exit_code == 0 and notes_of(outcome) == "No longer listed: a/x\n"
    expect saved_standards() == Map.of_pairs([(".", (1, 2)), ("a", (1, 2))])
  })
}

test "a file that leaves an excluded folder is a new one" with scenarios {
  with_command(() => {
    _ = check_tree("a/x=11 gen/g=000", each("", "--exclude gen"))
    _ = check_tree("a/x=11 gen/g=000", "--exclude gen")
    outcome = check_tree("a/x=11 a/g=000", "--exclude gen {each("", "--moved gen/g=a/g")}")
    expect outcome.exit_code == 1 and notes_of(outcome) == ""
    expect check_tree("a/x=11 a/g=111", "--exclude gen").stdout.contains("a       100.00% (5/5)")
  })
}

test "a move within an excluded folder is a deletion and a new file to the next run that judges it"
    with scenarios {
  with_command(() => {
    _ = check_tree("a/x=10 gen/p/g=111 gen/p/h=000")
    expect notes_of(check_tree("a/x=10 gen/q/g=111 gen/p/h=000", "--exclude gen")) == ""
    outcome = check("tree.xml")
    expect outcome.exit_code == 1 and notes_of(outcome) == ""
    expect outcome.stdout.contains("gen/p     0.00% (0/3)  50.00% (3/6)  SLIPPED")
  })
}

test "a waiting file counts nowhere while it lies in an excluded folder" with scenarios {
  with_command(() => {
    _ = check_tree("a/x=111 a/y=10")
    _ = check_tree("gen/x=111 a/y=10")
    outcome = check("--exclude gen tree.xml")
    expect notes_of(outcome) == ""
    expect printed_totals(outcome.stdout) == Map.of_pairs([(".", "(1/2)"), ("a", "(1/2)")])

    // The exclusion isn't remembered.
    later = check("tree.xml")
    expect later.exit_code == 0 and notes_of(later) == "Still counted in a: gen/x\n"
  })
}

test "a waiting file counts where it lies if only its old folder is excluded" with scenarios {
  with_command(() => {
    _ = check_tree("a/x=11 b/y=1 gen/g=000")
    _ = check_tree("a/x=11 b/y=1 a/g=000")
    outcome = check("--exclude gen tree.xml")
    expect outcome.exit_code == 1 and notes_of(outcome) == ""
    expect outcome.stdout.contains("a        40.00% (2/5)  100.00% (2/2)  SLIPPED")
    expect notes_of(check_tree("a/x=11 b/y=1 b/g=000", "--exclude gen --dry-run"))
      == "Moved: a/g to b/g\nStill counted in a: b/g\n"

    // A run that fails doesn't settle the move, and one that passes does.
    expect notes_of(check_tree("a/x=11 b/y=1 a/g=000")) == "Still counted in gen: a/g\n"
    expect check_tree("a/x=11 b/y=1 a/g=111", "--exclude gen").exit_code == 0
    expect notes_of(check_tree("a/x=11 b/y=1 a/g=000")) == ""
  })
}

test "a file that a saved baseline counts in an excluded folder counts where it lies"
    with scenarios {
  with_command(() => {
    saved = """
      \{"standards": \{
        ".": \{"covered": 2, "lines": 5},
        "a": \{"covered": 2, "lines": 2},
        "gen": \{"covered": 0, "lines": 3}
      }, "files": \{
        "a/g.py": \{"lines": 3, "fingerprint": "7b0b5ea3ff36958c", "counted_in": "gen"},
        "a/x.py": \{"lines": 2, "fingerprint": "0f585dd518ed0644", "counted_in": null}
      }, "unmeasured": []}
      """
    write_file("base.json", saved)
    expect check_tree("a/g.py=000 a/x.py=11", "--exclude gen --dry-run") == CommandResult {
      exit_code: 1,
      stdout: """
        Folder      Coverage       Standard  Result
        .       40.00% (2/5)   40.00% (2/5)  held
        a       40.00% (2/5)  100.00% (2/2)  SLIPPED
        FAIL: 1 folder slipped. The baseline wasn't saved.

        """,
    }
  })
}

test "a deleted file isn't taken to have moved to an excluded twin that was always there"
    with scenarios {
  with_command(() => {
    _ = check_tree("a/x=10 a/y=10 gen/x=00", "--exclude gen")
    outcome = check_tree("a/y=10 gen/x=00", "--exclude gen")
    expect outcome.exit_code == 0 and notes_of(outcome) == "No longer listed: a/x\n"
  })
}

test "an excluded twin that comes or goes doesn't tie with a move" with scenarios {
  with_command(() => {
    (earlier, later) = each(("gen/x=00", ""), ("", "gen/x=00"))
    _ = check_tree("a/x=11 a/y=0 {earlier}")
    outcome = check_tree("b/x=11 a/y=0 {later}", "--exclude gen")
    expect outcome.exit_code == 0
    expect notes_of(outcome) == "Moved: a/x to b/x\nStill counted in a: b/x\n"
  })
}

test "regenerating an excluded folder takes no new file out of the totals" with scenarios {
  with_command(() => {
    _ = check_tree("a/x.py=1111 gen/g.py=111")
    options = each("", "--moved gen/g.py=a/new.py")
    expect check_tree("a/new.py=000 a/x.py=1111 gen/h.py=11111", "--exclude gen {options}")
      == CommandResult {
        exit_code: 1,
        stdout: """
          Folder      Coverage       Standard  Result
          .       57.14% (4/7)  100.00% (7/7)  SLIPPED
          a       57.14% (4/7)  100.00% (4/4)  SLIPPED
          FAIL: 2 folders slipped. Updated the baseline.

          """,
      }
  })
}

test "an excluded file doesn't stand in for one that was deleted" with scenarios {
  with_command(() => {
    _ = check_tree("a/util.py=00 a/x.py=1111")
    options = each("", "--moved a/util.py=gen/util.py")
    expect check_tree("a/x.py=1100 gen/util.py={"1".repeat(20)}", "--exclude gen {options}")
      == CommandResult {
        exit_code: 1,
        stdout: """
          No longer listed: a/util.py
          Folder      Coverage      Standard  Result
          .       50.00% (2/4)  66.66% (4/6)  SLIPPED
          a       50.00% (2/4)  66.66% (4/6)  SLIPPED
          FAIL: 2 folders slipped. Updated the baseline.

          """,
      }
  })
}

test "an excluded folder can be renamed, and excluded by its new name" with scenarios {
  with_command(() => {
    _ = check_tree("a/y.py=1111 vendor/x.py=1000")
    _ = check("--exclude vendor tree.xml")
    expect check_tree("a/y.py=1111 third/x.py=1000", "--exclude third") == CommandResult {
      stdout: """
        No longer listed: vendor/x.py
        Folder       Coverage       Standard  Result
        .       100.00% (4/4)  100.00% (4/4)  held
        a       100.00% (4/4)  100.00% (4/4)  held
        PASS: no folder is below its standard. Updated the baseline.

        """,
    }
  })
}
