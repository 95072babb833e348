// These tests call the real Go code, in its sandbox.

const cobertura = """
  <?xml version="1.0" ?>
  <!DOCTYPE coverage SYSTEM "coverage-04.dtd">
  <coverage line-rate="0.5">
    <sources><source>
      /ci/shop
    </source></sources>
    <packages><package name="cart"><classes>
      <class name="Cart" filename="cart/r&amp;d.py">
        <methods><method name="add"><lines><line number="9" hits="1"/></lines></method></methods>
        <lines><line number="1" hits="3"/><line number="2" hits="0" branch="true"/></lines>
      </class>
      <class name="Empty" filename="cart/__init__.py"><lines><line number="0" hits="1"/></lines></class>
    </classes></package></packages>
  </coverage>
  """

fn rejection(xml: [u8]) -> Text {
  _ = Reports.parse(xml) catch e { return e.message }
  "accepted"
}

fn line(number: LineNumber, hits: u64) -> Line { Line { number, hits } }

test "a Cobertura report gives its sources, and each class's lines" {
  expect Reports.parse(cobertura) == Report {
    sources: ["/ci/shop"],
    entries: [
      Entry { path: "cart/r&d.py", lines: [line(1, 3), line(2, 0)] },
      Entry { path: "cart/__init__.py", lines: [] },
    ],
  }
}

test "the largest line number and count are read exactly" {
  xml = cobertura.replace(`"1" hits="3"`, `"4294967295" hits="18446744073709551615"`)
  expect Reports.parse(xml).entries[0].lines[0] == line(4294967295, 18446744073709551615)
}

test "a bad number rejects the report" {
  bad = each("", "-1", "1.5", "NaN", "18446744073709551616")
  expect rejection(cobertura.replace(`hits="3"`, "hits=\"{bad}\""))
    == "cart/r&d.py: line 1: \"{bad}\" isn't a count"
  expect rejection(cobertura.replace(`number="2"`, "number=\"{bad}\""))
    == "cart/r&d.py: \"{bad}\" isn't a line number"
}

test "what isn't exactly one report is rejected" {
  expect rejection("") == "it has no XML element"
  expect rejection("mode: set") == "it has text outside any XML element"
  expect rejection("{cobertura}{cobertura}") == "it has more than one root element"
  expect rejection(each("<testsuite/>", "<coverage/>")) == "it isn't a Cobertura report"
  expect rejection(cobertura.replace("filename=", "file=")) == "a class has no filename"
}

test "a report that's cut short anywhere is rejected" {
  for size in 0..cobertura.size { expect rejection(cobertura.bytes[..size]) != "accepted" }
}

test "an entity can't bring in a file" {
  xml = `<!DOCTYPE c [<!ENTITY x SYSTEM "secret">]><coverage><packages>&x;</packages></coverage>`
  expect rejection(xml) == "XML syntax error on line 1: invalid character entity &x;"
}

test "a damaged report is read or rejected, and never crashes" (position: u16, byte: u8) {
  var xml = copy cobertura.bytes
  xml[Int(position) % xml.size] = byte
  _ = rejection(xml)
}
