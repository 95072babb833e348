// Files that are still listed, but have dropped out of the reports.
import server/scenarios { CommandResult, write_file }
import ../main { check, check_tree, report, with_command, with_shop }

test "a file that's missing from the reports counts as not covered" with scenarios {
  with_shop(() => {
    _ = check("linux.xml")
    expect check("windows.xml") == CommandResult {
      exit_code: 1,
      stdout: """
        Missing from every report: tax/util.go, so its lines count as not covered
        Folder      Coverage      Standard  Result
        .       33.33% (2/6)  50.00% (3/6)  SLIPPED
        cart    50.00% (2/4)  50.00% (2/4)  held
        tax      0.00% (0/2)  50.00% (1/2)  SLIPPED
        FAIL: 2 folders slipped. The baseline is unchanged.

        """,
    }
  })
}

test "losing the report of an untested file raises nothing, and deleting the file does"
    with scenarios {
  with_shop(() => {
    write_file("untested.xml", report("cart/util.go=0000"))
    _ = check("linux.xml untested.xml")
    expect check("linux.xml").stdout.ends_with("The baseline is unchanged.\n")
    write_file("list", "cart/sum.go\ntax/util.go")
    expect check("linux.xml").stdout.contains("cart    50.00% (2/4)   25.00% (2/8)  improved")
  })
}

test "a file that's named with no lines counts as missing, and raises nothing" with scenarios {
  with_command(() => {
    _ = check_tree("a/x.py=1100 a/y.py=0000")
    expect check_tree("a/x.py=1100 a/y.py=") == CommandResult {
      stdout: """
        Missing from every report: a/y.py, so its lines count as not covered
        Folder      Coverage      Standard  Result
        .       25.00% (2/8)  25.00% (2/8)  held
        a       25.00% (2/8)  25.00% (2/8)  held
        PASS: no folder is below its standard. The baseline is unchanged.

        """,
    }

    expect check_tree("a/x.py=1100 a/y.py=0000").exit_code == 0
  })
}

test "a file that really was emptied fails until it's accepted" with scenarios {
  with_command(() => {
    _ = check_tree("a/x.py=10 a/y.py=10")
    expect check_tree("a/x.py=10 a/y.py=").exit_code == 1
    expect check_tree("a/x.py=10 a/y.py=", "--accept").exit_code == 0
    after = check_tree("a/x.py=10 a/y.py=")
    expect after.exit_code == 0 and after.stdout.starts_with("Folder ")
  })
}
