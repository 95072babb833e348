// What --explain prints.
import server/scenarios { CommandResult, read_file, write_file }
import ../main { check_tree, explained, is_explanation, with_command }

test "--explain compares each slipped folder with its own last good run" with scenarios {
  with_command(() => {
    skip = "-".repeat(10)
    expect check_tree("a/k.py=10 a/x.py=11-11-11 a/y.py=1000 z/z.py={skip}1000") == CommandResult {
      stdout: """
        Folder       Coverage  Standard  Result
        .       56.25% (9/16)         -  new
        a       66.66% (8/12)         -  new
        z        25.00% (1/4)         -  new
        PASS: no folder is below its standard. Started a new baseline.

        """,
    }

    (edited, added) = ("a/k.py=10 a/x.py=10-00-10 a/y.py=1100", "a/n.py=001 c/c.py=----0")
    expect check_tree("{edited} z/z.py={skip}1110 {added}", "--explain") == CommandResult {
      exit_code: 1,
      stdout: """
        Folder       Coverage       Standard  Result
        .       45.00% (9/20)  56.25% (9/16)  SLIPPED
        a       40.00% (6/15)  66.66% (8/12)  SLIPPED
        c         0.00% (0/1)              -  new
        z        75.00% (3/4)   25.00% (1/4)  improved
        . needs 3 more covered lines.
          c/c.py: 0/1, new here; not covered: 5
        a needs 4 more covered lines.
          a/x.py: 2/6, was 6/6; not covered: 2-5, 8
          a/n.py: 1/3, new here; not covered: 1-2
        FAIL: 2 folders slipped. Updated the baseline.

        """,
    }

    expect check_tree("{edited} z/z.py={skip}1010 {added}", "--explain") == CommandResult {
      exit_code: 1,
      stdout: """
        Folder       Coverage       Standard  Result
        .       40.00% (8/20)  56.25% (9/16)  SLIPPED
        a       40.00% (6/15)  66.66% (8/12)  SLIPPED
        c         0.00% (0/1)    0.00% (0/1)  held
        z        50.00% (2/4)   75.00% (3/4)  SLIPPED
        . needs 4 more covered lines.
          c/c.py: 0/1, new here; not covered: 5
        a needs 4 more covered lines.
          a/x.py: 2/6, was 6/6; not covered: 2-5, 8
          a/n.py: 1/3, new here; not covered: 1-2
        z needs 1 more covered line.
          z/z.py: 2/4, was 3/4; not covered: 12, 14
        FAIL: 3 folders slipped. The baseline is unchanged.

        """,
    }
  })
}

test "--explain names missing, deleted, shrunken and moved files, in a dry run too" with scenarios {
  with_command(() => {
    skip = "-".repeat(10)
    untested = "a/k.py={skip}{skip}{"0".repeat(14)}"
    expect check_tree(
      "{untested} a/m.py=11 a/old.py={skip}1111 a/s.py=----1111 a/x.py=1111 b/b.py=--------11",
      "--explain",
    )
      == CommandResult {
        stdout: """
          Folder        Coverage  Standard  Result
          .       53.33% (16/30)         -  new
          a       50.00% (14/28)         -  new
          b        100.00% (2/2)         -  new
          PASS: no folder is below its standard. Started a new baseline.

          """,
      }

    (options, saving) =
      each(("", "Updated the baseline"), ("--dry-run", "The baseline wasn't saved"))
    expect check_tree(
      "{untested} a/m.py a/s.py=----11 b/b.py=--------11 b/x.py=1110",
      "--explain {options}",
    )
      == CommandResult {
        exit_code: 1,
        stdout: """
          No longer listed: a/old.py
          Missing from every report: a/m.py, so its lines count as not covered
          Moved: a/x.py to b/x.py
          Still counted in a: b/x.py
          If a file that's no longer listed has moved, pass --moved OLD=NEW.
          Folder       Coverage        Standard  Result
          .       29.16% (7/24)  53.33% (16/30)  SLIPPED
          a       22.72% (5/22)  50.00% (14/28)  SLIPPED
          b       100.00% (2/2)   100.00% (2/2)  held
          . needs 6 more covered lines.
          a needs 6 more covered lines.
            a/m.py: 0/2, was 2/2; missing from every report
            a/old.py: gone, was 4/4
            a/s.py: 2/2, was 4/4
            b/x.py: 3/4, was 4/4; not covered: 4
          FAIL: 2 folders slipped. {saving}.

          """,
      }
  })
}

test "an older baseline has no counts to compare, and an incomplete run explains nothing"
    with scenarios {
  with_command(() => {
    older = """
      \{"standards": \{".": \{"covered": 2, "lines": 2}, "a": \{"covered": 2, "lines": 2}},
      "files": \{"a/x.py": \{"lines": 2, "fingerprint": "0f585dd518ed0644"}}, "unmeasured": []}
      """
    write_file("base.json", older)
    expect check_tree("a/x.py=10", "--explain") == CommandResult {
      exit_code: 1,
      stdout: """
        Folder      Coverage       Standard  Result
        .       50.00% (1/2)  100.00% (2/2)  SLIPPED
        a       50.00% (1/2)  100.00% (2/2)  SLIPPED
        . needs 1 more covered line. No earlier counts were saved.
        a needs 1 more covered line. No earlier counts were saved.
        FAIL: 2 folders slipped. The baseline is unchanged.

        """,
    }

    write_file("other.xml", "<html/>\n")
    expect check_tree("a/x.py=10", "--explain other.xml") == CommandResult {
      exit_code: 3,
      stdout: """
        Rejected other.xml: it isn't a Cobertura, Clover or JaCoCo report
        Folder      Coverage       Standard  Result
        .       50.00% (1/2)  100.00% (2/2)  SLIPPED
        a       50.00% (1/2)  100.00% (2/2)  SLIPPED
        INCOMPLETE: 1 report was rejected. The baseline wasn't saved.

        """,
    }
  })
}

test "--explain doesn't round losses, and lists ties in byte order" with scenarios {
  with_command(() => {
    _ = check_tree("even=10 kept=0000 old=1111")
    expect explained("a/x=0 a-b=0 Z=0 even=1100 kept=0000 new=100000 odd=10000") == [
      ". needs 7 more covered lines.",
      "  new: 1/6, new here; not covered: 2-6",
      "  old: gone, was 4/4",
      "  odd: 1/5, new here; not covered: 2-5",
      "  Z: 0/1, new here; not covered: 1",
      "  a-b: 0/1, new here; not covered: 1",
      "  a/x: 0/1, new here; not covered: 1",
    ]
  })
}

test "--explain lists a file again under a folder that compares it with another run"
    with scenarios {
  with_command(() => {
    _ = check_tree("a/x=1100 z/z=1111")
    expect check_tree("a/x=1110 z/z=0000").exit_code == 1
    expect explained("a/x=1000 z/z=1111") == [
      ". needs 1 more covered line.",
      "  a/x: 1/4, was 2/4; not covered: 2-4",
      "a needs 2 more covered lines.",
      "  a/x: 1/4, was 3/4; not covered: 2-4",
    ]
  })
}

test "--explain knows a file that moves twice, is deleted and comes back" with scenarios {
  with_command(() => {
    _ = check_tree("a/k=0 a/x=111")
    _ = check_tree("a/k=0 b/x=110")
    _ = check_tree("a/k=0 a/y=110")
    expect explained("a/k=0")[2..] == ["  a/y: gone, was 3/3"]
    expect explained("a/k=0 a/y=100")[2..] == ["  a/y: 1/3, was 3/3; not covered: 2-3"]
  })
}

test "a folder that was emptied is compared with its last good run when it comes back"
    with scenarios {
  with_command(() => {
    _ = check_tree("a/x=111 a/y=0000 z/z=00")
    expect check_tree("b/x=111 b/y=0000 z/z=00").exit_code == 0
    expect explained("a/n=0 b/x=111 b/y=0000 z/z=11") == [
      "a needs 1 more covered line.",
      "  b/x: gone, was 3/3",
      "  a/n: 0/1, new here; not covered: 1",
    ]
  })
}

test "a run that passes or is accepted explains nothing, and the next starts from it"
    with scenarios {
  with_command(() => {
    expect explained("x=111") == [] and explained("x=110", "--accept") == []
    expect explained("x=100")
      == [". needs 1 more covered line.", "  x: 1/3, was 2/3; not covered: 2-3"]
  })
}

test "counts that don't add up to a standard aren't compared, until the folder's next good run"
    with scenarios {
  with_command(() => {
    _ = check_tree("a/x=110 z/z=11")
    saved = read_file("base.json") else panic("the first run saves a baseline")
    write_file("base.json", saved.replace(`"2/3"`, each(`"1/3"`, "null")))
    expect explained("a/x=110 z/z=10") == [
      ". needs 1 more covered line. No earlier counts were saved.",
      "z needs 1 more covered line.",
      "  z/z: 1/2, was 2/2; not covered: 2",
    ]
    expect explained("a/x=100 z/z=11")[2..] == ["  a/x: 1/3, was 2/3; not covered: 2-3"]
  })
}

test "--explain changes no other output, no exit code and nothing that's saved" with scenarios {
  with_command(() => {
    _ = check_tree("a/x=110 z/z=10")
    before = read_file("base.json") else panic("the first run saves a baseline")
    files = each("a/x=111 z/z=10", "a/x=000 z/z=11", "b/y=0000 z/z=11", "a/x z/z")
    options = each("", "--dry-run", "--accept", "absent.xml")
    plain = check_tree(files, options)
    saved = read_file("base.json")
    write_file("base.json", before)
    outcome = check_tree(files, "--explain {options}")
    rest = outcome.stdout.lines().filter(line => not is_explanation(line))
    expect CommandResult { ..outcome, stdout: "{rest.join("\n")}\n" } == plain
    expect read_file("base.json") == saved
    expect (outcome != plain) == (plain.exit_code == 1)
  })
}
