// Reads XML with Go's encoding/xml. The Go side, in xml.go, knows nothing of DASH.

// `space` is the attribute's namespace, which is empty if it has no prefix.
pub data Attribute { space: Text, name: Text, value: Text }

pub data Element {
  name: Text,
  line: Int,
  attributes: List<Attribute>,
  text: Text,  // without the whitespace around it
  children: List<Element>,
}

pub data Malformed { line: Int, message: Text }

pub port Xml {
  // Returns the root, and `depth` levels of elements counting that one. Deeper elements, and those
  // outside the root's namespace, have to be well formed but are left out.
  parse(document: [u8], depth: Int) readonly -> Element fails Malformed
}

pub fn Element.attribute(self, name: Str, space: Str = "") -> Str? {
  found = try @attributes.first_where(each => each.name == name and each.space == space)
  found.value[..]
}

pub fn Element.child(self, name: Str) -> read Element? {
  @children.first_where(child => child.name == name)
}
