type Small = Int where 0 <= it <= 12

fn span_of(start: Small, length: Small) -> Span { Span { start, end: start + length } }

test "an index finds just the entries that share a second with a span" (
  shapes: List<(Small, Small)>,
  start: Small,
  length: Small,
) {
  entries = List.filled_by(shapes.size, at => Timed {
    span: span_of(shapes[at].0, shapes[at].1),
    value: at,
  })

  wanted = span_of(start, length)
  var expected = List<Int>()
  for entry in entries.sorted_by(entry => entry.span.start) {
    var is_shared = false
    for second in start..start + length { is_shared = is_shared or entry.span.has(second) }
    if is_shared { expected.push(entry.value) }
  }

  expect index(entries).during(wanted).map(entry => entry.value) == expected
  expect index(entries).starting_in(wanted) == entries
    .sorted_by(entry => entry.span.start)
    .filter(entry => start <= entry.span.start < start + length)
}

test "a long entry is found behind many short ones" {
  short = List.filled_by(1000, at => Timed { span: Span { start: at + 1, end: at + 2 }, value: at })
  long = Timed { span: Span { start: 0, end: 5000 }, value: -1 }
  found = index(short + [long]).during(Span { start: 700, end: 701 })
  expect found.map(entry => entry.value) == [-1, 699]
}
