// Matching a report's paths to the listed files.
import server/scenarios { CommandResult, write_file }
import ../main { check, check_piped, report, with_command, with_shop }

test "ambiguous and unknown paths are reported, and count for nothing" with scenarios {
  with_shop(() => {
    write_file("odd.xml", report("util.go=11 /go/fmt/print.go=1 util.go=1 a&#10;PASS=1"))
    alone = check("--dry-run linux.xml").stdout
    expect check("--dry-run linux.xml odd.xml") == CommandResult {
      stdout: """
        Ambiguous in odd.xml: util.go could mean cart/util.go or tax/util.go
        Unmatched in odd.xml: /go/fmt/print.go isn't in the file list
        Unmatched in odd.xml: a\u{fffd}PASS isn't in the file list
        {alone}
        """,
    }
  })
}

test "--root settles an ambiguous path" with scenarios {
  with_command(() => {
    write_file("list", "cart/util.go\ncart/sum.go\ntax/util.go\n")
    write_file("odd.xml", report("util.go=11"))
    expect check("--root .=tax odd.xml").stdout.contains("tax     100.00% (2/2)")
    expect check("--root /ci=.. odd.xml") == CommandResult {
      exit_code: 2,
      stderr: "ratchet: --root: /ci=.. names a folder outside the project\n",
    }
  })
}

test "roots tell namesakes apart, and shut out a library's" with scenarios {
  with_command(() => {
    write_file("one.xml", report("/ci/util.py=10 /app/util.py=110 /usr/lib/x/util.py=11"))
    expect check_piped("api/util.py\nutil.py\n", "--root /ci --root /app=api one.xml")
      == CommandResult {
        stdout: """
          Unmatched in one.xml: /usr/lib/x/util.py isn't in the file list
          Folder      Coverage  Standard  Result
          .       60.00% (3/5)         -  new
          api     66.66% (2/3)         -  new
          PASS: no folder is below its standard. Started a new baseline.

          """,
      }
  })
}

test "with --root ., a path that leaves the project covers none of its files" with scenarios {
  with_command(() => {
    write_file("list", "cart/util.go\ncart/sum.go\ntax/util.go\n")
    write_file("odd.xml", report("cart/sum.go=0000 ../other/cart/sum.go=1111"))
    expect check("--root . odd.xml") == CommandResult {
      stdout: """
        Unmatched in odd.xml: ../other/cart/sum.go isn't in the file list
        Folder     Coverage  Standard  Result
        .       0.00% (0/4)         -  new
        cart    0.00% (0/4)         -  new
        PASS: no folder is below its standard. Started a new baseline.

        """,
    }
  })
}

test "a Windows long path is under its root, in a report, a source or --root" with scenarios {
  with_command(() => {
    write_file("list", "a/x.py\nb/x.py\nc/x.py\n")
    write_file("one.xml", report(`\\?\C:\w\a\x.py=10 D:\v\c\x.py=1`))
    sources = `<sources><source>\\?\UNC\server\share</source></sources>`
    write_file("two.xml", report(`b\x.py=110`).replace("<packages>", "{sources}<packages>"))
    expect check(`--root 'C:\w' --root '\\?\D:\v' --root '\\server\share' one.xml two.xml`)
      == CommandResult {
        stdout: """
          Folder       Coverage  Standard  Result
          .        66.66% (4/6)         -  new
          a        50.00% (1/2)         -  new
          b        66.66% (2/3)         -  new
          c       100.00% (1/1)         -  new
          PASS: no folder is below its standard. Started a new baseline.

          """,
      }
  })
}
