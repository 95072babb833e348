// These tests run the real main on a simulated machine, with the real Go code.
import server/scenarios { CommandResult, run_command, write_file }

// Makes a Cobertura report from "path=101 other=0", where each digit is the next line's count.
fn report(files: Str) -> Text {
  var classes = ""
  for word in files.words() {
    (path, some(counts)) = word.cut('=') else panic("expected path=counts")
    classes += "<class filename='{path}'><lines>"
    for index, hits in counts.bytes {
      classes += "<line number='{index + 1}' hits='{Char(hits)}'/>"
    }

    classes += "</lines></class>"
  }

  "<coverage><packages><package><classes>{classes}</classes></package></packages></coverage>"
}

fn with_project(scene: fn()) {
  scenarios.run(main, autostart: false, () => {
    write_file("list", "README.md\ncart/util.go\ncart/sum.go\ntax/util.go\n")
    write_file("linux.xml", report("/ci/cart/sum.go=1100 /ci/tax/util.go=10"))
    write_file("windows.xml", report(`D:\w\cart\sum.go=0110`))
    scene()
  })
}

fn ratchet(arguments: Str) -> CommandResult { run_command("--files list {arguments}") }

test "reports from two machines are united, however often they're given" with scenarios {
  with_project(() => {
    reports = each("linux.xml windows.xml", "windows.xml linux.xml linux.xml windows.xml")
    expect ratchet(reports) == CommandResult {
      stdout: """
        Folder  Lines  Coverage
        .         4/6    66.66%
        cart      3/4    75.00%
        tax       1/2    50.00%

        """,
    }
  })
}

test "ambiguous and unknown paths are reported, and count for nothing" with scenarios {
  with_project(() => {
    write_file("odd.xml", report("util.go=11 /go/fmt/print.go=1 util.go=1 a&#10;PASS=1"))
    alone = ratchet("linux.xml").stdout
    expect ratchet("linux.xml odd.xml") == CommandResult {
      stdout: """
        Ambiguous in odd.xml: util.go could mean cart/util.go or tax/util.go
        Unmatched in odd.xml: /go/fmt/print.go isn't in the file list
        Unmatched in odd.xml: a\u{fffd}PASS isn't in the file list
        {alone}
        """,
    }
  })
}

test "no line of a rejected report counts" with scenarios {
  with_project(() => {
    write_file("bad.xml", report("cart/sum.go=1111 tax/util.go=1x"))
    outcome = ratchet("bad.xml linux.xml lost.xml")
    expect outcome == CommandResult {
      exit_code: 3,
      stdout: """
        Rejected bad.xml: tax/util.go: line 2: "x" isn't a count
        Rejected lost.xml: no such file or folder
        Folder  Lines  Coverage
        .         3/6    50.00%
        cart      2/4    50.00%
        tax       1/2    50.00%

        """,
    }
  })
}

test "the file list may be piped in, and a bad one stops the run" with scenarios {
  with_project(() => {
    expect run_command("--files - windows.xml", input: "cart/sum.go").stdout.contains("2/4")
    expect run_command("--files - windows.xml", input: "/cart/sum.go") == CommandResult {
      exit_code: 2,
      stderr: "ratchet: can't read the file list: \"/cart/sum.go\" isn't a path from the top of the project\n",
    }

    expect ratchet("").exit_code == 2
  })
}
