// What --exclude leaves out, and what it keeps.
import server/scenarios { CommandResult, read_file, write_file }
import ../main { check_tree, explained, report, saved_deletions, saved_standards, with_command }

test "an excluded folder counts toward nothing, until a run doesn't exclude it" with scenarios {
  with_command(() => {
    expect check_tree(
      "a/x.py=1110 a/gen/m.py=1 general/k.py=10 gen/g.py=000000 gen/deep/h.py=100",
      "--exclude gen",
    )
      == CommandResult {
        stdout: """
          Folder        Coverage  Standard  Result
          .         71.42% (5/7)         -  new
          a         80.00% (4/5)         -  new
          a/gen    100.00% (1/1)         -  new
          general   50.00% (1/2)         -  new
          PASS: no folder is below its standard. Started a new baseline.

          """,
      }

    write_file("two.xml", report("lib/other.py=1"))
    expect check_tree(
      "a/x.py=1111 a/gen/m.py=1 general/k.py=10 gen/n.py=00000 gen/g.py",
      "--exclude ./gen/ two.xml",
    )
      == CommandResult {
        stdout: """
          Unmatched in two.xml: lib/other.py isn't in the file list
          Folder        Coverage       Standard  Result
          .         85.71% (6/7)   71.42% (5/7)  improved
          a        100.00% (5/5)   80.00% (4/5)  improved
          a/gen    100.00% (1/1)  100.00% (1/1)  held
          general   50.00% (1/2)   50.00% (1/2)  held
          PASS: no folder is below its standard. Updated the baseline.

          """,
      }

    expect check_tree(
      "a/x.py=1111 a/gen/m.py=1 general/k.py=10 gen/n.py=00000 gen/g.py=100000",
      "--dry-run",
    )
      == CommandResult {
        exit_code: 1,
        stdout: """
          Folder        Coverage       Standard  Result
          .        38.88% (7/18)   85.71% (6/7)  SLIPPED
          a        100.00% (5/5)  100.00% (5/5)  held
          a/gen    100.00% (1/1)  100.00% (1/1)  held
          gen       9.09% (1/11)              -  new
          general   50.00% (1/2)   50.00% (1/2)  held
          FAIL: 1 folder slipped. The baseline wasn't saved.

          """,
      }
  })
}

test "excluding well-tested code is a slip, and its folder keeps its last good run" with scenarios {
  with_command(() => {
    expect check_tree("a/x.py=1000 gen/g.py=10 vendor/v.py=1111") == CommandResult {
      stdout: """
        Folder       Coverage  Standard  Result
        .       60.00% (6/10)         -  new
        a        25.00% (1/4)         -  new
        gen      50.00% (1/2)         -  new
        vendor  100.00% (4/4)         -  new
        PASS: no folder is below its standard. Started a new baseline.

        """,
    }

    expect check_tree(
      "a/x.py=1100 gen/g.py=11 vendor/v.py=0000",
      "--exclude vendor --exclude gen --exclude build --explain",
    )
      == CommandResult {
        exit_code: 1,
        stdout: """
          Folder      Coverage       Standard  Result
          .       50.00% (2/4)  60.00% (6/10)  SLIPPED
          a       50.00% (2/4)   25.00% (1/4)  improved
          . needs 1 more covered line.
            vendor/v.py: gone, was 4/4
          FAIL: 1 folder slipped. Updated the baseline.

          """,
      }

    expect check_tree("a/x.py=1100 gen/g.py=10 vendor/v.py=1110", "--dry-run --explain")
      == CommandResult {
        exit_code: 1,
        stdout: """
          Folder       Coverage       Standard  Result
          .       60.00% (6/10)  60.00% (6/10)  held
          a        50.00% (2/4)   50.00% (2/4)  held
          gen      50.00% (1/2)   50.00% (1/2)  held
          vendor   75.00% (3/4)  100.00% (4/4)  SLIPPED
          vendor needs 1 more covered line.
            vendor/v.py: 3/4, was 4/4; not covered: 4
          FAIL: 1 folder slipped. The baseline wasn't saved.

          """,
      }
  })
}

test "a run that measures only excluded files is incomplete" with scenarios {
  with_command(() => {
    expect check_tree("gen/g.py=10 a/x.py", "--exclude gen") == CommandResult {
      exit_code: 3,
      stdout: """
        Folder  Coverage  Standard  Result
        INCOMPLETE: no report measured a line of any listed file. The baseline wasn't saved.

        """,
    }
  })
}

test "--exclude refuses what isn't a folder inside the project" with scenarios {
  with_command(() => {
    (folder, reason) = each(
      ("gen/..", "is the top of the project"),
      ("./a/x.py", "is a listed file, not a folder"),
      ("/a", "isn't a path from the top of the project"),
      ("../a", "isn't a path from the top of the project"),
    )
    expect check_tree("a/x.py=10", "--exclude gen --exclude {folder}")
      == CommandResult { exit_code: 2, stderr: "ratchet: --exclude: {folder} {reason}\n" }
    expect read_file("base.json") is none
  })
}

test "regenerating excluded files, or losing their report, changes nothing" with scenarios {
  with_command(() => {
    _ = check_tree("a/x=10 gen/g=0000", each("", "--exclude gen"))
    _ = check_tree("a/x=10 gen/g=0000", "--exclude gen")
    expect check_tree("a/x=10 {each("gen/g=110", "gen/g=", "gen/g")}", "--exclude gen")
      == CommandResult {
        stdout: """
          Folder      Coverage      Standard  Result
          .       50.00% (1/2)  50.00% (1/2)  held
          a       50.00% (1/2)  50.00% (1/2)  held
          PASS: no folder is below its standard. The baseline is unchanged.

          """,
      }
  })
}

test "an excluded folder keeps its standard and its files' sizes until --accept" with scenarios {
  with_command(() => {
    _ = check_tree("a/x=11 gen/g=10")
    _ = check_tree("a/x=11 gen/g=111", "--exclude gen")
    expect explained("a/x=11 gen/g") == [
      ". needs 2 more covered lines.",
      "  gen/g: 0/2, new here; missing from every report",
      "gen needs 1 more covered line.",
      "  gen/g: 0/2, was 1/2; missing from every report",
    ]
    expect check_tree("a/x=11 gen/g=111", "--exclude gen --accept").exit_code == 0
    expect saved_standards().keys() == [".", "a"] and saved_deletions() == `{}`
    expect check_tree("a/x=11 gen/g").exit_code == 0
  })
}

test "a path that could mean an excluded file is ambiguous, and only the others hold folders back"
    with scenarios {
  with_command(() => {
    files = "a/gen/i=0 a/gen/p/i=0 a/gen/x=0 b/x=1"
    _ = check_tree("a/k=0000 {files}", each("", "--exclude a/gen"))
    _ = check_tree("a/k=1000 {files}", "--exclude a/gen")
    write_file("odd.xml", report("i=0"))
    expect check_tree("a/k=1100 {files}", "--exclude a/gen odd.xml") == CommandResult {
      stdout: """
        Ambiguous in odd.xml: i could mean a/gen/i or a/gen/p/i
        Folder       Coverage       Standard  Result
        .        60.00% (3/5)   40.00% (2/5)  improved
        a        50.00% (2/4)   25.00% (1/4)  improved
        b       100.00% (1/1)  100.00% (1/1)  held
        PASS: no folder is below its standard. Updated the baseline.

        """,
    }

    write_file("odd.xml", report("x=-0"))
    expect check_tree("a/k=1110 {files}", "--exclude a/gen odd.xml") == CommandResult {
      stdout: """
        Ambiguous in odd.xml: x could mean a/gen/x or b/x
        Folder       Coverage       Standard  Result
        .        80.00% (4/5)   60.00% (3/5)  not raised
        a        75.00% (3/4)   50.00% (2/4)  improved
        b       100.00% (1/1)  100.00% (1/1)  held
        PASS: no folder is below its standard. Updated the baseline.

        """,
    }
  })
}
