// Reading the reports and the file list, and uniting the reports' lines.
import server/scenarios { CommandResult, read_file, run_command, write_file }
import ../main { check, check_piped, check_tree, notes_of, report, with_command, with_shop }

test "reports from two machines are united, however often they're given" with scenarios {
  with_shop(() => {
    reports = each("linux.xml windows.xml", "windows.xml linux.xml linux.xml windows.xml")
    expect check(reports) == CommandResult {
      stdout: """
        Folder      Coverage  Standard  Result
        .       66.66% (4/6)         -  new
        cart    75.00% (3/4)         -  new
        tax     50.00% (1/2)         -  new
        PASS: no folder is below its standard. Started a new baseline.

        """,
    }
  })
}

test "all three formats are united, --accept lowers the result, and a rejection raises nothing"
    with scenarios {
  with_command(() => {
    clover = """
      <coverage><project><package name="web"><file name="sum.js" path="/ci/web/sum.js">
        <line num="1" type="method" count="1"/>
        <line num="2" type="stmt" count="3"/>
        <line num="3" type="cond" truecount="0" falsecount="2"/>
        <line num="4" type="stmt" count="0"/>
        <line num="5" type="stmt" count="0"/>
      </file></package></project></coverage>
      """
    jacoco = """
      <report name="shop"><group name="core"><package name="com/shop"><sourcefile name="Cart.java">
        <line nr="3" mi="1" ci="4"/><line nr="5" mi="2" ci="0"/>
      </sourcefile></package></group></report>
      """
    nested = """
      <report name="shop"><package name="com"><package name="com/shop"><sourcefile name="Cart.java">
        <line nr="5" mi="0" ci="2"/>
      </sourcefile></package></package></report>
      """
    write_file("clover.xml", clover)
    write_file("jacoco.xml", jacoco)
    write_file("nested.xml", nested)
    write_file("windows.xml", report(`D:\w\web\sum.js=-0-1`))
    list = "README.md\0core/com/shop/Cart.java\0web/sum.js\0"
    expect check_piped(list, "clover.xml jacoco.xml windows.xml clover.xml") == CommandResult {
      stdout: """
        Folder             Coverage  Standard  Result
        .              66.66% (4/6)         -  new
        core           50.00% (1/2)         -  new
        core/com       50.00% (1/2)         -  new
        core/com/shop  50.00% (1/2)         -  new
        web            75.00% (3/4)         -  new
        PASS: no folder is below its standard. Started a new baseline.

        """,
    }

    expect check_piped(list, "--accept clover.xml jacoco.xml") == CommandResult {
      stdout: """
        Folder             Coverage      Standard  Result
        .              50.00% (3/6)  66.66% (4/6)  SLIPPED
        core           50.00% (1/2)  50.00% (1/2)  held
        core/com       50.00% (1/2)  50.00% (1/2)  held
        core/com/shop  50.00% (1/2)  50.00% (1/2)  held
        web            50.00% (2/4)  75.00% (3/4)  SLIPPED
        ACCEPTED: 2 folders slipped. Updated the baseline.

        """,
    }

    expect check_piped(list, "clover.xml jacoco.xml windows.xml nested.xml") == CommandResult {
      exit_code: 3,
      stdout: """
        Rejected nested.xml: it has a file's entry out of place
        Folder             Coverage      Standard  Result
        .              66.66% (4/6)  50.00% (3/6)  not raised
        core           50.00% (1/2)  50.00% (1/2)  held
        core/com       50.00% (1/2)  50.00% (1/2)  held
        core/com/shop  50.00% (1/2)  50.00% (1/2)  held
        web            75.00% (3/4)  50.00% (2/4)  not raised
        INCOMPLETE: 1 report was rejected. The baseline wasn't saved.

        """,
    }
  })
}

test "a count in another namespace doesn't cover a line" with scenarios {
  with_command(() => {
    write_file("list", "a/x.py\n")
    write_file("one.xml", report("a/x.py=10").replace("'0'", "'0' xmlns:o='urn:o' o:hits='5'"))
    expect check("one.xml") == CommandResult {
      stdout: """
        Folder      Coverage  Standard  Result
        .       50.00% (1/2)         -  new
        a       50.00% (1/2)         -  new
        PASS: no folder is below its standard. Started a new baseline.

        """,
    }
  })
}

test "a listed file counts even if Clover puts it among the test sources" with scenarios {
  with_command(() => {
    write_file("list", "cart/util.go\ncart/sum.go\ntax/util.go\n")
    clover = """
      <coverage>
        <project><file name="cart/sum.go"><line num="1" type="stmt" count="0"/></file></project>
        <testproject>
          <file name="cart/util.go"><line num="1" type="stmt" count="1"/></file>
        </testproject>
      </coverage>
      """
    write_file("clover.xml", clover)
    expect check("clover.xml").stdout.contains("cart    50.00% (1/2)")
  })
}

test "a Cobertura class counts with or without a package or classes around it" with scenarios {
  with_command(() => {
    _ = check_tree("a/x.js=11")
    write_file("list", "a/m.js\na/n.js\na/p.js\na/x.js\n")
    bare = """
      <coverage><packages>
        <class filename="a/n.js"><lines>
          <line number="1" hits="0"/><line number="2" hits="0"/><line number="3" hits="0"/>
        </lines></class>
        <package><class filename="a/m.js"><lines>
          <line number="1" hits="1"/><line number="2" hits="0"/>
        </lines></class></package>
        <classes><class filename="a/p.js"><lines>
          <line number="1" hits="0"/><line number="2" hits="1"/>
        </lines></class></classes>
      </packages></coverage>
      """
    write_file("bare.xml", bare)
    expect check("tree.xml bare.xml") == CommandResult {
      exit_code: 1,
      stdout: """
        Folder      Coverage       Standard  Result
        .       44.44% (4/9)  100.00% (2/2)  SLIPPED
        a       44.44% (4/9)  100.00% (2/2)  SLIPPED
        FAIL: 2 folders slipped. Updated the baseline.

        """,
    }
  })
}

test "no line of a rejected report counts" with scenarios {
  with_shop(() => {
    write_file("bad.xml", report("cart/sum.go=1111 tax/util.go=1x"))
    outcome = check("bad.xml linux.xml lost.xml")
    expect outcome == CommandResult {
      exit_code: 3,
      stdout: """
        Rejected bad.xml: tax/util.go: line 2: "x" isn't a count
        Rejected lost.xml: no such file or folder
        Folder      Coverage  Standard  Result
        .       50.00% (3/6)         -  new
        cart    50.00% (2/4)         -  new
        tax     50.00% (1/2)         -  new
        INCOMPLETE: 2 reports were rejected. The baseline wasn't saved.

        """,
    }
  })
}

test "another tool's report isn't taken for an empty one of JaCoCo's" with scenarios {
  with_shop(() => {
    emma = """
      <report>
        <stats><srclines value="4"/></stats>
        <data><all name="all classes"><package name="cart"><srcfile name="util.go">
          <coverage type="line, %" value="0% (0/4)"/>
        </srcfile></package></all></data>
      </report>
      """
    write_file("emma.xml", emma)
    outcome = check("linux.xml emma.xml")
    expect outcome.exit_code == 3 and read_file("base.json") is none
    expect outcome.stdout.starts_with(
      "Rejected emma.xml: it isn't a Cobertura, Clover or JaCoCo report\n"
    )
  })
}

test "a report with a package inside another is rejected" with scenarios {
  with_shop(() => {
    (start, entry, end) = each(
      ("<coverage><project>", `<file name="cart/util.go"/>`, "</project></coverage>"),
      ("<report>", `<sourcefile name="cart/util.go"/>`, "</report>"),
      ("<coverage><packages>", `<class filename="cart/util.go"/>`, "</packages></coverage>"),
    )
    write_file("odd.xml", "{start}<package><package>{entry}</package></package>{end}")
    outcome = check("linux.xml odd.xml")
    expect outcome.exit_code == 3 and read_file("base.json") is none
    expect notes_of(outcome) == "Rejected odd.xml: it has a file's entry out of place\n"
  })
}

test "the file list may be piped in, and a bad one stops the run" with scenarios {
  with_shop(() => {
    expect run_command("--files - --baseline b windows.xml", input: "cart/sum.go").stdout
      .contains("2/4")
    expect run_command("--files - --baseline b windows.xml", input: "/cart/sum.go")
      == CommandResult {
        exit_code: 2,
        stderr: "ratchet: can't read the file list: \"/cart/sum.go\" isn't a path from the top of the project\n",
      }

    expect check("").exit_code == 2
  })
}
