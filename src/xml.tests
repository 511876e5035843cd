// These tests call the real Go library.

test "elements keep their order, lines, attributes and text" {
  root = Xml.parse("<a x='1 &amp; 2'>\n<b/>\n<c> one<![CDATA[<two>]]> </c></a>", 2)
  expect root.attribute("x") == "1 & 2" and root.attribute("y") is none
  expect root.children.map(child => "{child.name}{child.line}") == ["b2", "c3"]
  expect root.child("c")?.text == "one<two>"
}

test "other namespaces aren't mistaken for the root's" {
  root = Xml.parse("<d:a xmlns:d='dash' xmlns:o='other' o:t='1'><o:s/><d:s t='2'/></d:a>", 2)
  expect root.attribute("t") is none and root.attribute("t", space: "other") == "1"
  expect root.children.size == 1 and root.children[0].attribute("t") == "2"
}

test "elements below the depth are left out, however deep they go" {
  root = Xml.parse("<a>".repeat(20_000) + "</a>".repeat(20_000), 2)
  expect root.children.size == 1 and root.children[0].children.is_empty()
}

test "the usual encodings are read" {
  document = each(
    concat([[0xef, 0xbb, 0xbf], "<a>é</a>"]),
    concat(["<?xml version='1.0' encoding='ISO-8859-1'?><a>", [0xe9], "</a>"]),
    concat([[0xff, 0xfe], "<\0a\0>\0", [0xe9, 0], "<\0/\0a\0>\0"]),
    concat([[0xfe, 0xff], "\0<\0a\0>", [0, 0xe9], "\0<\0/\0a\0>"]),
  )

  expect Xml.parse(document, 1).text == "é"
}

test "a document that isn't well formed is refused, with its line" {
  (document, line, message) = each(
    ("", 1, "there is no root element"),
    ("<a>\n<b>", 2, "unexpected EOF"),
    ("<a><b><c></b></a>", 1, "element <c> closed by </b>"),
    ("<a/>\n<a/>", 2, "there is a second root element"),
    ("404 Not Found", 1, "there is text outside the root element"),
    ("<a t='1' t='2'/>", 1, "attribute t is given twice"),
    ("<!DOCTYPE a [<!ENTITY e SYSTEM 'file'>]><a>&e;</a>", 1, "invalid character entity &e;"),
  )

  expect Xml.parse(document, 2) fails Malformed { line, message }
}

test "a damaged document is read or refused, and never panics" (position: u8, byte: u8) {
  var document = copy "<?xml version='1.0' encoding='utf8'?><a x:y='&lt;'><b>c</b></a>".bytes
  document[Int(position) % document.size] = byte
  _ = Xml.parse(document, 2) catch Malformed(_) { return }
}
