type Small = Int where 0 <= it <= 12
data Sketch { from: Small, extra_segments: Small, extra_step: Small }

fn Sketch.span(self) -> Span<Int> {
  step = 1 + @extra_step % 4
  Span { from: @from, to: @from + step * (1 + @extra_segments % 4), step, label: @from }
}

fn layout(sketches: [Sketch]) -> List<Span<Int>> {
  var spans = List<Span<Int>>()
  for sketch in sketches { append(edit spans, sketch.span()) }
  spans
}

fn keys(span: Span<Int>) -> List<Int> {
  var found = List<Int>()
  for key in Int(span.from)..Int(span.to) by Int(span.step) { found.push(key) }
  found
}

test "a span that steps back replaces the keys from its own on" (sketches: List<Sketch>) {
  var model = List<Int>()
  for sketch in sketches {
    model.retain(key => key < sketch.from)
    model.append(keys(sketch.span()))
  }

  expect layout(sketches).flat_map(keys) == model
}

test "each segment meets the first span that it touches" (sketch: Sketch, rest: List<Sketch>) {
  span = sketch.span()
  others = layout(rest.sorted_by(each => each.from))
  meetings = meet(span, others)
  for key in keys(span) {
    expected = others.find_where(other => other.from < key + span.step and key < other.to)
    expect meetings.filter(each => each.from <= key < each.to).map(each => each.other) == [expected]
  }
}
