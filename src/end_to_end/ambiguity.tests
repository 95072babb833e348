// The folders and the moves that an ambiguous path holds back.
import server/scenarios { CommandResult, write_file }
import ../main { check, check_tree, notes_of, report, with_command }

test "an ambiguous path with a line that didn't run raises no folder that it could be in"
    with scenarios {
  with_command(() => {
    write_file("list", "a/x.py\nz/y.py\n")
    write_file("one.xml", report("/ci/a/x.py=11 /ci/z/y.py=10"))
    write_file("two.xml", report("x.py=--00 y.py=1"))
    _ = check("one.xml two.xml")

    write_file("list", "a/x.py\nb/x.py\nb/y.py\nz/y.py\n")
    write_file("one.xml", report("/ci/a/x.py=11 /ci/z/y.py=11"))
    expect check("one.xml two.xml") == CommandResult {
      stdout: """
        Ambiguous in two.xml: x.py could mean a/x.py or b/x.py
        Ambiguous in two.xml: y.py could mean b/y.py or z/y.py
        Folder       Coverage      Standard  Result
        .       100.00% (4/4)  50.00% (3/6)  not raised
        a       100.00% (2/2)  50.00% (2/4)  not raised
        z       100.00% (2/2)  50.00% (1/2)  improved
        PASS: no folder is below its standard. Updated the baseline.

        """,
    }

    write_file("two.xml", report("a/x.py=--00 z/y.py=1"))
    expect check("one.xml two.xml") == CommandResult {
      stdout: """
        Folder       Coverage       Standard  Result
        .        66.66% (4/6)   50.00% (3/6)  improved
        a        50.00% (2/4)   50.00% (2/4)  held
        z       100.00% (2/2)  100.00% (2/2)  held
        PASS: no folder is below its standard. Updated the baseline.

        """,
    }
  })
}

test "an ambiguous path holds back the folder that a moved file still counts in" with scenarios {
  with_command(() => {
    _ = check_tree("a/x.go=111 a/poor.go=000 b/y.go=00 c/w.go=0 c/d/x.go")
    write_file("odd.xml", report("x.go=0"))
    expect check_tree("b/x.go=111 a/poor.go=100 b/y.go=10 c/w.go=1 c/d/x.go", "odd.xml")
      == CommandResult {
        stdout: """
          Ambiguous in odd.xml: x.go could mean b/x.go or c/d/x.go
          Moved: a/x.go to b/x.go
          Still counted in a: b/x.go
          Folder       Coverage      Standard  Result
          .        66.66% (6/9)  33.33% (3/9)  not raised
          a        66.66% (4/6)  50.00% (3/6)  not raised
          b        50.00% (1/2)   0.00% (0/2)  improved
          c       100.00% (1/1)   0.00% (0/1)  not raised
          PASS: no folder is below its standard. Updated the baseline.

          """,
      }
  })
}

test "a move waits while an ambiguous path holds back the folder that it joins" with scenarios {
  with_command(() => {
    _ = check_tree("a/x.py=1111 a/f.py=00 b/y.py=1100 c/y.py=1")
    _ = check_tree("a/x.py=1111 b/f.py=00 b/y.py=1100 c/y.py=1")
    write_file(
      "one.xml",
      report("/ci/a/x.py=1111 /ci/b/f.py=00 /ci/b/y.py=1111 /ci/c/y.py=1 y.py=----000"),
    )
    expect check("one.xml") == CommandResult {
      stdout: """
        Ambiguous in one.xml: y.py could mean b/y.py or c/y.py
        Still counted in a: b/f.py
        Folder       Coverage       Standard  Result
        .       81.81% (9/11)  63.63% (7/11)  not raised
        a        66.66% (4/6)   66.66% (4/6)  held
        b       100.00% (4/4)   50.00% (2/4)  not raised
        c       100.00% (1/1)  100.00% (1/1)  held
        PASS: no folder is below its standard. The baseline is unchanged.

        """,
    }

    expect check("--root .=b one.xml").exit_code == 0
  })
}

test "a move waits just if ambiguity holds back a folder with a standard that it leaves or joins"
    with scenarios {
  with_command(() => {
    (hidden, to, waits) = each(
      ("x=-0", "b", true),
      ("x=-0", "n", true),
      ("y=-0", "b", true),
      ("f=-0", "a/s", true),
      ("x=-1", "b", false),
      ("y=-0", "n", false),
      ("m=-0", "n", false),
    )
    others = "a/x=1 a/s/s=1 b/y=1 n/m docs/f docs/m docs/x docs/y"
    _ = check_tree("a/f=11 {others}")
    write_file("odd.xml", report(hidden))
    outcome = check_tree("{to}/f=11 {others}", "odd.xml {each("", "--moved a/f={to}/f")}")
    expect outcome.exit_code == 0 and outcome.stdout.contains("Still counted in a: ") == waits
    expect notes_of(check("tree.xml")) == ""
  })
}
