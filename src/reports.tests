// These tests call the real Go code, in its sandbox.

const cobertura = """
  <?xml version="1.0" ?>
  <!DOCTYPE coverage SYSTEM "coverage-04.dtd">
  <coverage line-rate="0.5">
    <sources><source>
      /ci/shop
    </source></sources>
    <packages><package name="cart"><classes>
      <class name="Cart" filename="cart/r&amp;d.py">
        <methods><method name="add"><lines><line number="9" hits="1"/></lines></method></methods>
        <lines><line number="1" hits="3"/><line number="2" hits="0" branch="true"/></lines>
      </class>
      <class name="Empty" filename="cart/__init__.py"><lines><line number="0" hits="1"/></lines></class>
    </classes></package></packages>
  </coverage>
  """

const clover = """
  <coverage generated="1"><project>
    <file name="/ci/top.php"><class name="Top"/><line num="1" type="method" count="1"/><line num="2" type="stmt" count="0"/></file>
    <package name="cart"><file name="sum.js" path="/ci/cart/sum.js">
      <line num="3" type="cond" count="0" truecount="0" falsecount="2"/>
      <line num="4" type="cond" truecount="0" falsecount="5"/>
    </file></package>
  </project></coverage>
  """

const jacoco = """
  <!DOCTYPE report PUBLIC "-//JACOCO//DTD Report 1.1//EN" "report.dtd">
  <report name="shop">
    <group name="all"><group name="core"><package name="com/shop">
      <class name="com/shop/Cart" sourcefilename="Cart.java"/>
      <sourcefile name="Cart.java"><line nr="3" mi="1" ci="4"/><line nr="5" mi="2" ci="0"/></sourcefile>
    </package></group></group>
    <package name=""><sourcefile name="Main.java"><line nr="1" mi="0" ci="1"/></sourcefile></package>
  </report>
  """

fn rejection(xml: [u8]) -> Text {
  _ = Reports.parse(xml) catch e { return e.message }
  "accepted"
}

fn line(number: LineNumber, hits: u64) -> Line { Line { number, hits } }

test "a Cobertura report gives its sources, and each class's lines" {
  expect Reports.parse(cobertura) == Report {
    sources: ["/ci/shop"],
    entries: [
      Entry { path: "cart/r&d.py", lines: [line(1, 3), line(2, 0)] },
      Entry { path: "cart/__init__.py", lines: [] },
    ],
  }
}

test "a Clover report gives its statements and conditions" {
  expect Reports.parse(clover).entries == [
    Entry { path: "/ci/top.php", lines: [line(2, 0)] },
    Entry { path: "/ci/cart/sum.js", lines: [line(3, 0), line(4, 0), line(4, 5)] },
  ]
  expect rejection(clover.replace(`falsecount="5"`, ""))
    == `/ci/cart/sum.js: line 4: "" isn't a count`
}

test "a JaCoCo report gives the source files of all its groups" {
  expect Reports.parse(jacoco).entries == [
    Entry { path: "com/shop/Cart.java", lines: [line(3, 4), line(5, 0)] },
    Entry { path: "Main.java", lines: [line(1, 1)] },
  ]
  expect rejection(jacoco.replace(`ci="4"`, "")) == `com/shop/Cart.java: line 3: "" isn't a count`
}

// The elements that a format may put a file in, from the root down.
table Nest             | elements: Str {
  cobertura_class      | "coverage packages package classes class lines"
  cobertura_no_package | "coverage packages classes class lines"
  cobertura_no_classes | "coverage packages package class lines"
  cobertura_bare       | "coverage packages class lines"
  clover_file          | "coverage project file"
  clover_packaged      | "coverage project package file"
  clover_test          | "coverage testproject file"
  clover_packaged_test | "coverage testproject package file"
  jacoco_file          | "report package sourcefile"
  jacoco_grouped       | "report group package sourcefile"
  jacoco_regrouped     | "report group group package sourcefile"
}

test "every line is read back, wherever its format may put it" (nest: Nest, lines: List<Line>) {
  elements = nest.elements.words().list()
  written = lines.map(one => match elements[elements.size - 1] {
    "lines" => "<line number='{one.number}' hits='{one.hits}'/>"
    "file" => "<line num='{one.number}' type='stmt' count='{one.hits}'/>"
    else => "<line nr='{one.number}' ci='{one.hits}'/>"
  })

  var xml = written.join("")
  for name in reverse elements {
    xml = match name {
      "class" => "<class filename='x'>{xml}</class>"
      "file" | "sourcefile" => "<{name} name='x'>{xml}</{name}>"
      "testproject" => "<project/><testproject>{xml}</testproject>"
      else => "<{name}>{xml}</{name}>"
    }
  }

  expect Reports.parse(xml).entries == [Entry { path: "x", lines }]
}

type Element =
  | packages
  | package
  | classes
  | class
  | project
  | testproject
  | file
  | group
  | sourcefile
  | other

type Nesting = List<Element> where it.size <= 4

// Each element is inside the one before. Those that are a file's entry name a file.
fn nested(elements: [Element]) -> Text {
  outer = elements.first() else return ""
  name = match outer {
    :class => " filename='x'"
    :file | :sourcefile => " name='x'"
    else => ""
  }

  "<{outer}{name}>{nested(elements[1..])}</{outer}>"
}

fn expect_every_entry_read(root: Str, branches: [List<Element>]) {
  xml = "<{root}>{branches.map(branch => nested(branch)).join("")}</{root}>"
  report = Reports.parse(xml) catch _ { return }
  expect report.entries.size
    == branches.sum(branch => branch.count(element => element is :class | :file | :sourcefile))
}

test "no accepted report has a file's entry that goes unread" (branches: List<Nesting>) {
  expect_every_entry_read(each("coverage", "report"), branches.map(branch => copy branch[..]))
}

test "an entry under any two elements, in any part of each format, is read or rejects the report" {
  (root, part) =
    each(("coverage", Element.packages), ("coverage", Element.project), ("report", Element.group))
  entry = each(Element.class, :file, :sourcefile)
  for outer in Element.all {
    for inner in Element.all {
      expect_every_entry_read(root, [[part, outer, inner, entry]])
      expect_every_entry_read(root, [[part], [outer, inner, entry]])
    }
  }
}

const attributes = "filename number hits name path num type count truecount falsecount nr ci"

test "attributes with a prefix change nothing, on any element of any format" {
  xml = each(cobertura, clover, jacoco)
  (prefix, declaration) = each(
    ("o", "xmlns:o='urn:o'"),
    ("o", "xmlns:o='urn:o' xmlns='urn:o'"),
    ("o", "xmlns:o=''"),
    ("o", ""),
    ("xml", ""),
    ("xmlns", ""),
  )
  value = each("7", "method")
  added = " {declaration} {attributes.words().map(name => "{prefix}:{name}='{value}'").join(" ")}"
  marked = xml.replace(`">`, "\"{added}>").replace(`"/>`, "\"{added}/>")
  expect Reports.parse(marked) == Reports.parse(xml)
}

test "an attribute with a prefix doesn't stand in for a missing one" {
  expect rejection(cobertura.replace(`hits="3"`, `o:hits="3"`))
    == `cart/r&d.py: line 1: "" isn't a count`
}

test "an element may have a prefix, and a mistake in the nesting is reported with its line" {
  expect rejection("<o:report xmlns:o='urn:o'><o:package/></o:report>") == "accepted"
  expect rejection("<report>\n<group>\n</report>")
    == "XML syntax error on line 3: element <group> closed by </report>"
  expect rejection("<report>\n<group>") == "XML syntax error on line 2: unexpected EOF"
  expect rejection("<report/>\n</x>") == "XML syntax error on line 2: unexpected end element </x>"
}

// What may be directly inside a <report>. A module with no code has only JaCoCo's headings.
type Origin = heading | content | other_tool

table Child    | xml: Str                                         | origin: Origin {
  session      | `<sessioninfo id="ci" start="1" dump="2"/>`      | :heading
  counter      | `<counter type="LINE" missed="0" covered="0"/>`  | :heading
  group        | `<group name="core"/>`                           | :content
  java_package | `<package name="p"><sourcefile name="A.java"/></package>` | :content
  emma         | `<data><all><package name="p"/></all></data>`    | :other_tool
  linter       | `<file name="a.py"><line nr="1" ci="0"/></file>` | :other_tool
  results      | `<testsuite name="all"/>`                        | :other_tool
}

test "a <report> is rejected just if all its content is another tool's, or an entry is misplaced" (
  children: List<Child>,
) {
  origins = children.map(child => child.origin)
  is_foreign = origins.has(:other_tool) and not origins.has(:content)
  expect rejection("<report>{children.map(child => child.xml).join("")}</report>")
    == if is_foreign {
      "it isn't a Cobertura, Clover or JaCoCo report"
    } else if children.has(:linter) {
      "it has a file's entry out of place"
    } else {
      "accepted"
    }
}

test "groups that nest without end are rejected" {
  depth = 100_000
  expect rejection("<report>{"<group>".repeat(depth)}{"</group>".repeat(depth)}</report>")
    == "exceeded max depth"
}

test "the largest line number and count are read exactly" {
  xml = cobertura.replace(`"1" hits="3"`, `"4294967295" hits="18446744073709551615"`)
  expect Reports.parse(xml).entries[0].lines[0] == line(4294967295, 18446744073709551615)
}

test "a bad number rejects the report" {
  bad = each("", "-1", "1.5", "NaN", "18446744073709551616")
  expect rejection(cobertura.replace(`hits="3"`, "hits=\"{bad}\""))
    == "cart/r&d.py: line 1: \"{bad}\" isn't a count"
  expect rejection(cobertura.replace(`number="2"`, "number=\"{bad}\""))
    == "cart/r&d.py: \"{bad}\" isn't a line number"
}

test "what isn't exactly one report is rejected" {
  expect rejection("") == "it has no XML element"
  expect rejection("mode: set") == "it has text outside any XML element"
  expect rejection("{cobertura}{cobertura}") == "it has more than one root element"
  expect rejection(each("<testsuite/>", "<coverage/>"))
    == "it isn't a Cobertura, Clover or JaCoCo report"
  expect rejection(cobertura.replace("filename=", "file=")) == "a class has no filename"
}

test "a report that's cut short anywhere is rejected" {
  xml = each(cobertura, clover, jacoco)
  for size in 0..xml.size { expect rejection(xml.bytes[..size]) != "accepted" }
}

test "an entity can't bring in a file" {
  xml = `<!DOCTYPE c [<!ENTITY x SYSTEM "secret">]><coverage><packages>&x;</packages></coverage>`
  expect rejection(xml) == "XML syntax error on line 1: invalid character entity &x;"
}

test "a damaged report is read or rejected, and never crashes" (position: u16, byte: u8) {
  var xml = copy each(cobertura, clover, jacoco).bytes
  xml[Int(position) % xml.size] = byte
  _ = rejection(xml)
}

test "a report may be in another machine's encoding" {
  body = `<report><package name="café"><sourcefile name="A.java"/></package></report>`
  var latin1 = copy `<?xml version="1.0" encoding="ISO-8859-1"?>`.bytes
  for char in body.chars { latin1.push(u8(Int(char))) }

  labeled = `<?xml version="1.0" encoding="UTF-16"?>` + body
  var little = List<u8>(), big = List<u8>()
  for char in "\u{feff}{labeled}".chars {
    little.put_le16(u16(Int(char)))
    big.put_be16(u16(Int(char)))
  }

  xml = each(latin1, little, big, copy labeled.bytes, copy "\u{feff}{body}".bytes)
  expect Reports.parse(xml).entries == [Entry { path: "café/A.java", lines: [] }]
  expect rejection(little + [0]) == "it ends in the middle of a character"
  expect rejection(labeled.replace("UTF-16", "EUC-JP")).contains("this encoding isn't supported")
}
