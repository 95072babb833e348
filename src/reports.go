// The Go side of reports.stet. It decides whether a report is accepted, and which of its elements
// are lines of code. Which file a path means, and whether a line is covered, are decided in Stet.
package main

import (
	"bytes"
	"cmp"
	"encoding/binary"
	"encoding/xml"
	"errors"
	"fmt"
	"io"
	"path"
	"slices"
	"strconv"
	"strings"
	"unicode/utf16"
)

// Parse reads a Cobertura, Clover or JaCoCo report. An error rejects the whole report.
func Parse(document []byte) (Report, error) {
	source, err := newDecoder(document)
	if err != nil {
		return Report{}, err
	}
	tokens := entryCounter{source: plainAttributes{source}}
	report, err := readDocument(xml.NewTokenDecoder(&tokens))
	if err == nil && len(report.Entries) != tokens.entries {
		return Report{}, errors.New("it has a file's entry out of place")
	}

	// A decoder of tokens checks how they nest, but doesn't know what line it's on.
	var syntax *xml.SyntaxError
	if errors.As(err, &syntax) {
		syntax.Line, _ = source.InputPos()
	}
	return report, err
}

// plainAttributes drops attributes that have a prefix, since encoding/xml takes o:hits for hits.
// It reads raw tokens, because a prefix that's bound to "" is gone once it has been resolved.
type plainAttributes struct{ source *xml.Decoder }

func (reader plainAttributes) Token() (xml.Token, error) {
	token, err := reader.source.RawToken()
	if element, ok := token.(xml.StartElement); ok && slices.ContainsFunc(element.Attr, hasPrefix) {
		element.Attr = slices.DeleteFunc(element.Attr, hasPrefix)
		return element, err
	}
	return token, err
}

func hasPrefix(attribute xml.Attr) bool { return attribute.Name.Space != "" }

// entryCounter counts the files' entries, of any format and at any depth, since encoding/xml skips
// in silence whatever isn't where a struct expects it.
type entryCounter struct {
	source  xml.TokenReader
	entries int
}

func (counter *entryCounter) Token() (xml.Token, error) {
	token, err := counter.source.Token()
	if element, ok := token.(xml.StartElement); ok && isEntry(element) {
		counter.entries++
	}
	return token, err
}

// Clover and JaCoCo have classes too, but only Cobertura's have a filename.
func isEntry(element xml.StartElement) bool {
	if element.Name.Local == "class" {
		return slices.ContainsFunc(element.Attr, isFilename)
	}
	return element.Name.Local == "file" || element.Name.Local == "sourcefile"
}

func isFilename(attribute xml.Attr) bool { return attribute.Name.Local == "filename" }

func readDocument(decoder *xml.Decoder) (Report, error) {
	root, err := nextElement(decoder)
	if err == io.EOF {
		return Report{}, errors.New("it has no XML element")
	} else if err != nil {
		return Report{}, err
	}

	report, err := readRoot(decoder, root)
	if err != nil {
		return Report{}, err
	}

	// The decoder would stop here, and so overlook the second of two reports joined in one file.
	if _, err := nextElement(decoder); err == nil {
		return Report{}, errors.New("it has more than one root element")
	} else if err != io.EOF {
		return Report{}, err
	}
	return report, nil
}

// newDecoder adds ASCII, Latin-1 and UTF-16 to the UTF-8 that encoding/xml reads by itself.
func newDecoder(document []byte) (*xml.Decoder, error) {
	order := utf16Order(document)
	if order != nil {
		if len(document)%2 != 0 {
			return nil, errors.New("it ends in the middle of a character")
		}
		units := make([]uint16, len(document)/2)
		for i := range units {
			units[i] = order.Uint16(document[2*i:])
		}
		document = []byte(string(utf16.Decode(units)))
	}

	decoder := xml.NewDecoder(bytes.NewReader(document))
	decoder.CharsetReader = func(label string, input io.Reader) (io.Reader, error) {
		label = strings.ToLower(label)
		switch {
		// A byte-order mark overrules the label. With no mark, a label that could be read as
		// ASCII can't really be UTF-16, though .NET writes that when it builds a report in memory.
		case order != nil, label == "utf-16", label == "utf8", label == "us-ascii", label == "ascii":
			return input, nil
		case label == "iso-8859-1", label == "latin1":
			return fromLatin1(input)
		}
		return nil, errors.New("this encoding isn't supported")
	}
	return decoder, nil
}

// utf16Order returns nil unless the document starts with a UTF-16 byte-order mark.
func utf16Order(document []byte) binary.ByteOrder {
	switch {
	case bytes.HasPrefix(document, []byte{0xff, 0xfe}):
		return binary.LittleEndian
	case bytes.HasPrefix(document, []byte{0xfe, 0xff}):
		return binary.BigEndian
	}
	return nil
}

func fromLatin1(input io.Reader) (io.Reader, error) {
	encoded, err := io.ReadAll(input)
	var decoded bytes.Buffer
	for _, character := range encoded {
		decoded.WriteRune(rune(character))
	}
	return &decoded, err
}

// nextElement skips declarations, comments and blank space outside the root element.
func nextElement(decoder *xml.Decoder) (xml.StartElement, error) {
	for {
		token, err := decoder.Token()
		if err != nil {
			return xml.StartElement{}, err
		}
		switch token := token.(type) {
		case xml.StartElement:
			return token, nil
		case xml.CharData:
			if len(bytes.Trim(token, " \t\r\n\ufeff")) > 0 {
				return xml.StartElement{}, errors.New("it has text outside any XML element")
			}
		}
	}
}

func readRoot(decoder *xml.Decoder, root xml.StartElement) (Report, error) {
	switch root.Name.Local {
	case "report":
		var group jacocoGroup
		if err := decoder.DecodeElement(&group, &root); err != nil {
			return Report{}, err
		}
		if group.isForeign() {
			break
		}
		var report Report
		err := group.addTo(&report)
		return report, err
	case "coverage":
		var coverage struct {
			Sources  []string           `xml:"sources>source"`
			Packages *coberturaPackages `xml:"packages"`
			Project  *cloverProject     `xml:"project"`
			Tests    cloverProject      `xml:"testproject"`
		}
		if err := decoder.DecodeElement(&coverage, &root); err != nil {
			return Report{}, err
		}
		if coverage.Packages != nil {
			return coverage.Packages.report(coverage.Sources)
		}
		if coverage.Project != nil {
			return cloverReport(slices.Concat(coverage.Project.files(), coverage.Tests.files()))
		}
	}
	return Report{}, errors.New("it isn't a Cobertura, Clover or JaCoCo report")
}

// Some tools leave out the <package> or the <classes> around a class.
type coberturaPackages struct {
	Wrapped        []coberturaClass `xml:"package>classes>class"`
	WithoutClasses []coberturaClass `xml:"package>class"`
	WithoutPackage []coberturaClass `xml:"classes>class"`
	WithoutEither  []coberturaClass `xml:"class"`
}

// A class's methods repeat its lines, so they aren't read.
type coberturaClass struct {
	Filename string `xml:"filename,attr"`
	Lines    []struct {
		Number string `xml:"number,attr"`
		Hits   string `xml:"hits,attr"`
	} `xml:"lines>line"`
}

func (packages *coberturaPackages) report(sources []string) (Report, error) {
	var report Report
	for _, source := range sources {
		report.Sources = append(report.Sources, strings.TrimSpace(source))
	}
	classes := slices.Concat(
		packages.Wrapped, packages.WithoutClasses, packages.WithoutPackage, packages.WithoutEither)
	for _, class := range classes {
		if class.Filename == "" {
			return Report{}, errors.New("a class has no filename")
		}
		entry := Entry{Path: class.Filename}
		for _, line := range class.Lines {
			if err := addLine(&entry, line.Number, line.Hits); err != nil {
				return Report{}, err
			}
		}
		report.Entries = append(report.Entries, entry)
	}
	return report, nil
}

type cloverProject struct {
	Files         []cloverFile `xml:"file"`
	PackagedFiles []cloverFile `xml:"package>file"`
}

type cloverFile struct {
	Name  string `xml:"name,attr"`
	Path  string `xml:"path,attr"`
	Lines []struct {
		Number     string `xml:"num,attr"`
		Kind       string `xml:"type,attr"`
		Count      string `xml:"count,attr"`
		TrueCount  string `xml:"truecount,attr"`
		FalseCount string `xml:"falsecount,attr"`
	} `xml:"line"`
}

func (project *cloverProject) files() []cloverFile {
	return slices.Concat(project.Files, project.PackagedFiles)
}

func cloverReport(files []cloverFile) (Report, error) {
	var report Report
	for _, file := range files {
		entry := Entry{Path: cmp.Or(file.Path, file.Name)}
		if entry.Path == "" {
			return Report{}, errors.New("a file has no name")
		}
		for _, line := range file.Lines {
			var err error
			switch {
			case line.Kind == "method":
				// A method's heading isn't a line of code.
			case line.Kind == "cond" && line.Count == "":
				// A condition ran if it was ever true or ever false.
				err = cmp.Or(
					addLine(&entry, line.Number, line.TrueCount),
					addLine(&entry, line.Number, line.FalseCount))
			default:
				err = addLine(&entry, line.Number, line.Count)
			}
			if err != nil {
				return Report{}, err
			}
		}
		report.Entries = append(report.Entries, entry)
	}
	return report, nil
}

// JaCoCo counts a line's instructions that ran, and not how often they did.
type jacocoGroup struct {
	Groups   []jacocoGroup `xml:"group"`
	Packages []struct {
		Name  string `xml:"name,attr"`
		Files []struct {
			Name  string `xml:"name,attr"`
			Lines []struct {
				Number              string `xml:"nr,attr"`
				CoveredInstructions string `xml:"ci,attr"`
			} `xml:"line"`
		} `xml:"sourcefile"`
	} `xml:"package"`

	// Nothing reads Sessions or Counters. They keep JaCoCo's own headings out of Unknown, so that
	// isForeign doesn't reject the report of a module that has only those.
	Sessions []struct{} `xml:"sessioninfo"`
	Counters []struct{} `xml:"counter"`
	Unknown  []struct{} `xml:",any"`
}

// Other tools call their root "report" too, and theirs mustn't pass for a module with no code.
func (group *jacocoGroup) isForeign() bool {
	return len(group.Unknown) > 0 && len(group.Groups) == 0 && len(group.Packages) == 0
}

func (group *jacocoGroup) addTo(report *Report) error {
	for _, inner := range group.Groups {
		if err := inner.addTo(report); err != nil {
			return err
		}
	}
	for _, javaPackage := range group.Packages {
		for _, file := range javaPackage.Files {
			if file.Name == "" {
				return errors.New("a source file has no name")
			}
			entry := Entry{Path: path.Join(javaPackage.Name, file.Name)}
			for _, line := range file.Lines {
				if err := addLine(&entry, line.Number, line.CoveredInstructions); err != nil {
					return err
				}
			}
			report.Entries = append(report.Entries, entry)
		}
	}
	return nil
}

// addLine takes the attributes as text, because encoding/xml reads a missing number as 0.
func addLine(entry *Entry, numberText, hitsText string) error {
	number, err := strconv.ParseUint(numberText, 10, 32)
	if err != nil {
		return fmt.Errorf("%s: %q isn't a line number", entry.Path, numberText)
	}
	hits, err := strconv.ParseUint(hitsText, 10, 64)
	if err != nil {
		return fmt.Errorf("%s: line %d: %q isn't a count", entry.Path, number, hitsText)
	}
	// Some tools put code that has no line of its own, such as an empty module, on line 0.
	if number > 0 {
		entry.Lines = append(entry.Lines, Line{Number: uint32(number), Hits: hits})
	}
	return nil
}
