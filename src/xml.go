// The Go side of xml.stet. stet adds its types and a main function to this package.
package main

import (
	"bytes"
	"encoding/binary"
	"encoding/xml"
	"errors"
	"fmt"
	"io"
	"strings"
	"unicode/utf16"
)

const whitespace = " \t\r\n"

func Parse(document []byte, depth Int) (Element, error) {
	decoder := xml.NewDecoder(bytes.NewReader(decodeByMark(document)))
	decoder.CharsetReader = decodeByLabel

	root, err := readDocument(decoder, depth)
	if err == nil {
		return root, nil
	}

	line, _ := decoder.InputPos()
	message := err.Error()
	var syntax *xml.SyntaxError
	if errors.As(err, &syntax) {
		message = syntax.Msg
	}
	// The message may quote the document, and Stet only accepts UTF-8.
	return Element{}, Malformed{Line: line, Message: strings.ToValidUTF8(message, "\uFFFD")}
}

// readDocument insists on exactly one root, which encoding/xml doesn't. Otherwise two manifests
// that were saved to one file would pass for the first.
func readDocument(decoder *xml.Decoder, depth int) (root Element, err error) {
	hasRoot := false
	for {
		line, _ := decoder.InputPos()
		token, err := decoder.Token()
		switch {
		case err == io.EOF && hasRoot:
			return root, nil
		case err == io.EOF:
			return root, errors.New("there is no root element")
		case err != nil:
			return root, err
		}

		switch token := token.(type) {
		case xml.StartElement:
			if hasRoot {
				return root, errors.New("there is a second root element")
			}
			hasRoot = true
			if root, err = readElement(decoder, token, line, depth); err != nil {
				return root, err
			}
		case xml.CharData:
			if len(bytes.Trim(token, whitespace)) > 0 {
				return root, errors.New("there is text outside the root element")
			}
		}
	}
}

func readElement(decoder *xml.Decoder, start xml.StartElement, line, depth int) (Element, error) {
	attributes, err := readAttributes(start)
	if err != nil {
		return Element{}, err
	}

	element := Element{Name: start.Name.Local, Line: line, Attributes: attributes}
	var text []byte
	for {
		line, _ := decoder.InputPos()
		token, err := decoder.Token()
		if err != nil {
			return Element{}, err
		}

		switch token := token.(type) {
		case xml.StartElement:
			if depth > 1 && token.Name.Space == start.Name.Space {
				var child Element
				child, err = readElement(decoder, token, line, depth-1)
				element.Children = append(element.Children, child)
			} else {
				err = decoder.Skip()
			}
			if err != nil {
				return Element{}, err
			}
		case xml.CharData:
			text = append(text, token...)
		case xml.EndElement:
			element.Text = string(bytes.Trim(text, whitespace))
			return element, nil
		}
	}
}

// readAttributes refuses a name that's given twice, since players differ on which one counts.
func readAttributes(start xml.StartElement) ([]Attribute, error) {
	attributes := make([]Attribute, len(start.Attr))
	seen := map[xml.Name]bool{}
	for i, each := range start.Attr {
		if seen[each.Name] {
			return nil, fmt.Errorf("attribute %s is given twice", each.Name.Local)
		}
		seen[each.Name] = true
		attributes[i] = Attribute{Space: each.Name.Space, Name: each.Name.Local, Value: each.Value}
	}
	return attributes, nil
}

// decodeByMark drops a byte-order mark, and converts to UTF-8 if it's one of UTF-16's.
func decodeByMark(document []byte) []byte {
	var order binary.ByteOrder
	switch {
	case bytes.HasPrefix(document, []byte{0xff, 0xfe}):
		order = binary.LittleEndian
	case bytes.HasPrefix(document, []byte{0xfe, 0xff}):
		order = binary.BigEndian
	default:
		return bytes.TrimPrefix(document, []byte("\uFEFF"))
	}

	var units []uint16
	for at := 2; at+2 <= len(document); at += 2 {
		units = append(units, order.Uint16(document[at:]))
	}
	return []byte(string(utf16.Decode(units)))
}

// decodeByLabel converts from the encoding that the XML declaration names.
func decodeByLabel(label string, input io.Reader) (io.Reader, error) {
	switch strings.ToLower(label) {
	case "us-ascii", "utf8", "utf-16": // decodeByMark has already converted UTF-16.
		return input, nil
	case "iso-8859-1":
		latin, err := io.ReadAll(input)
		var text strings.Builder
		for _, each := range latin {
			text.WriteRune(rune(each))
		}
		return strings.NewReader(text.String()), err
	}
	return nil, errors.New("this encoding isn't supported")
}
