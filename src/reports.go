// The Go side of reports.stet. It only transcribes a report. What its paths and counts mean is
// decided in Stet.
package main

import (
	"bytes"
	"encoding/xml"
	"errors"
	"fmt"
	"io"
	"strconv"
	"strings"
)

// Parse reads a Cobertura report.
func Parse(document []byte) (Report, error) {
	decoder := xml.NewDecoder(bytes.NewReader(document))
	root, err := nextElement(decoder)
	if err == io.EOF {
		return Report{}, errors.New("it has no XML element")
	} else if err != nil {
		return Report{}, err
	}

	report, err := readRoot(decoder, root)
	if err != nil {
		return Report{}, err
	}

	// The decoder would stop here, and so overlook the second of two reports joined in one file.
	if _, err := nextElement(decoder); err == nil {
		return Report{}, errors.New("it has more than one root element")
	} else if err != io.EOF {
		return Report{}, err
	}
	return report, nil
}

// nextElement skips declarations, comments and blank space outside the root element.
func nextElement(decoder *xml.Decoder) (xml.StartElement, error) {
	for {
		token, err := decoder.Token()
		if err != nil {
			return xml.StartElement{}, err
		}
		switch token := token.(type) {
		case xml.StartElement:
			return token, nil
		case xml.CharData:
			if len(bytes.Trim(token, " \t\r\n\ufeff")) > 0 {
				return xml.StartElement{}, errors.New("it has text outside any XML element")
			}
		}
	}
}

func readRoot(decoder *xml.Decoder, root xml.StartElement) (Report, error) {
	if root.Name.Local == "coverage" {
		var coverage struct {
			Sources  []string           `xml:"sources>source"`
			Packages *coberturaPackages `xml:"packages"`
		}
		if err := decoder.DecodeElement(&coverage, &root); err != nil {
			return Report{}, err
		}
		if coverage.Packages != nil {
			return coverage.Packages.report(coverage.Sources)
		}
	}
	return Report{}, errors.New("it isn't a Cobertura report")
}

// A class's methods repeat its lines, so they aren't read.
type coberturaPackages struct {
	Classes []struct {
		Filename string `xml:"filename,attr"`
		Lines    []struct {
			Number string `xml:"number,attr"`
			Hits   string `xml:"hits,attr"`
		} `xml:"lines>line"`
	} `xml:"package>classes>class"`
}

func (packages *coberturaPackages) report(sources []string) (Report, error) {
	var report Report
	for _, source := range sources {
		report.Sources = append(report.Sources, strings.TrimSpace(source))
	}
	for _, class := range packages.Classes {
		if class.Filename == "" {
			return Report{}, errors.New("a class has no filename")
		}
		entry := Entry{Path: class.Filename}
		for _, line := range class.Lines {
			if err := addLine(&entry, line.Number, line.Hits); err != nil {
				return Report{}, err
			}
		}
		report.Entries = append(report.Entries, entry)
	}
	return report, nil
}

// addLine takes the attributes as text, because encoding/xml reads a missing number as 0.
func addLine(entry *Entry, numberText, hitsText string) error {
	number, err := strconv.ParseUint(numberText, 10, 32)
	if err != nil {
		return fmt.Errorf("%s: %q isn't a line number", entry.Path, numberText)
	}
	hits, err := strconv.ParseUint(hitsText, 10, 64)
	if err != nil {
		return fmt.Errorf("%s: line %d: %q isn't a count", entry.Path, number, hitsText)
	}
	// Some tools put code that has no line of its own, such as an empty module, on line 0.
	if number > 0 {
		entry.Lines = append(entry.Lines, Line{Number: uint32(number), Hits: hits})
	}
	return nil
}
