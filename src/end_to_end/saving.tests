// Raising the standards, and keeping the baseline's file safe.
import server/scenarios {
  CommandResult, check_all_or_nothing, check_concurrent, read_file, write_file,
}
import ../baseline { Baseline }
import ../main { check, check_tree, inputs, report, with_command, with_shop }

test "one folder slips while another's standard is raised" with scenarios {
  with_shop(() => {
    _ = check("linux.xml")
    write_file("next.xml", report("cart/sum.go=1110 tax/util.go=00"))
    expect check("next.xml") == CommandResult {
      exit_code: 1,
      stdout: """
        Folder      Coverage      Standard  Result
        .       50.00% (3/6)  50.00% (3/6)  held
        cart    75.00% (3/4)  50.00% (2/4)  improved
        tax      0.00% (0/2)  50.00% (1/2)  SLIPPED
        FAIL: 1 folder slipped. Updated the baseline.

        """,
    }

    expect check("next.xml").stdout.ends_with("1 folder slipped. The baseline is unchanged.\n")
    expect check("linux.xml").stdout.contains("cart    50.00% (2/4)  75.00% (3/4)  SLIPPED")
    expect check("linux.xml windows.xml").exit_code == 0
  })
}

test "--accept lowers the baseline, and forgets files that are no longer measured" with scenarios {
  with_shop(() => {
    _ = check("linux.xml windows.xml")
    accepted = check("--accept windows.xml")
    expect accepted.exit_code == 0
    expect accepted.stdout.ends_with("ACCEPTED: 2 folders slipped. Updated the baseline.\n")
    expect check("windows.xml") == CommandResult {
      stdout: """
        Folder      Coverage      Standard  Result
        .       50.00% (2/4)  50.00% (2/4)  held
        cart    50.00% (2/4)  50.00% (2/4)  held
        PASS: no folder is below its standard. The baseline is unchanged.

        """,
    }
  })
}

test "a dry run or an incomplete one saves nothing" with scenarios {
  with_shop(() => {
    write_file("foreign.xml", report("other.go=1"))
    if each(false, true) { _ = check("linux.xml") }
    before = read_file("base.json")
    expect check("--dry-run linux.xml windows.xml").exit_code == 0
    expect check("linux.xml windows.xml lost.xml").exit_code == 3
    expect check("--accept linux.xml windows.xml lost.xml").exit_code == 3
    expect check("foreign.xml").exit_code == 3
    expect read_file("base.json") == before
  })
}

test "an incomplete run shows a gain as not raised, and a dry run as improved" with scenarios {
  with_shop(() => {
    _ = check("linux.xml")
    options = each("", "--dry-run", "--accept")
    row = "cart    75.00% (3/4)  50.00% (2/4)"
    expect check("{options} linux.xml windows.xml lost.xml").stdout.contains("{row}  not raised\n")
    expect check("{options} linux.xml windows.xml").stdout.contains("{row}  improved\n")
  })
}

test "a damaged baseline stops the run, and is left alone" with scenarios {
  with_shop(() => {
    _ = check("linux.xml")
    good = read_file("base.json") else panic("the first run saves a baseline")
    damaged = each(
      "",
      `{}`,
      "<<<<<<< HEAD\n{good}",
      good.replace(`"covered": 3`, `"covered": 7`),
      good.replace(`"tax": `, `"cart": `),
      good.replace(`"2/4"`, `"5/4"`),
      good.replace(`"2/4"`, `"2"`),
      good.replace(`"2/4"`, `[{"from": "cart", "up_to": "tax", "counts": "2/4"}]`),
      good.replace(`"standards"`, `"newer": 1, "standards"`),
    )
    write_file("base.json", damaged)
    outcome = check(each("linux.xml", "--dry-run linux.xml", "--accept linux.xml"))
    expect outcome.exit_code == 2
      and outcome.stderr.starts_with("ratchet: can't use the baseline: ")
    expect read_file("base.json") == damaged
  })
}

test "--accept prints nothing for a baseline with a merge conflict, and leaves it as it was"
    with scenarios {
  with_command(() => {
    damaged = """
      <<<<<<< HEAD
      \{"standards": \{".": \{"covered": 2, "lines": 2}, "a": \{"covered": 2, "lines": 2}},
      "files": \{"a/x.py": \{"lines": 2, "fingerprint": "0f585dd518ed0644", "counted_in": null}},
      "unmeasured": []}
      """
    write_file("base.json", damaged)
    outcome = check_tree("a/x.py=10", "--accept")
    expect outcome.exit_code == 2 and outcome.stdout == ""
    expect outcome.stderr.starts_with("ratchet: can't use the baseline: ")
    expect read_file("base.json") == damaged
  })
}

test "a baseline that doesn't list the unmeasured files keeps its standards, and gains them"
    with scenarios {
  with_shop(() => {
    write_file("base.json", `{"standards": {"tax": {"covered": 2, "lines": 2}}, "files": {}}`)
    expect check("linux.xml").stdout.ends_with("1 folder slipped. Updated the baseline.\n")
    saved = Baseline.decode(read_file("base.json")?.bytes)
    expect saved.unmeasured == Set.of(["README.md", "cart/util.go"])
  })
}

test "two runs at once keep each other's raises" with scenarios {
  with_shop(() => {
    if each(false, true) { _ = check("linux.xml") }
    write_file("tax.xml", report("cart/sum.go=1100 tax/util.go=11"))
    check_concurrent("{inputs} linux.xml windows.xml", "{inputs} tax.xml")
  })
}

test "whatever fails, the baseline is the old one or the new one" with scenarios {
  with_shop(() => {
    _ = check("linux.xml")
    check_all_or_nothing("{inputs} linux.xml windows.xml")
  })
}
