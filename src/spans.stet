// Stretches of time, in whole seconds.

// Seconds since 1970, in the range of a Moment.
pub type Second = Int where -(1 << 40) <= it <= 1 << 40

// From `start` up to, but not including, `end`.
pub data Span { start: Second, end: Second } where start <= end

pub fn Span.seconds(self) -> Int { @end - @start }

pub fn Span.has(self, second: Int) -> Bool { @start <= second < @end }

// Whether they have a second in common. An empty span has none.
pub fn Span.overlaps(self, other: Span) -> Bool { max(@start, other.start) < min(@end, other.end) }

// Returns the part of this span that's inside `other`.
pub fn Span.within(self, other: Span) -> Span {
  require @overlaps(other)

  Span { start: max(@start, other.start), end: min(@end, other.end) }
}

pub data Timed<T> { span: Span, value: T }

// Finds what overlaps a span without reading the rest, since a system may reuse one conversation's
// name for months. The entries are sorted by start, and the middle of each range is the root of a
// search tree over that range.
pub type Index<T: Copy + Owned> {
  pub readonly entries: List<Timed<T>>,
  latest_end: List<Second>,  // for each root, the latest end in its range
}
  claim are_in_order(@entries)
  claim is_tree(@entries, @latest_end)

spec fn are_in_order<T>(entries: [Timed<T>]) -> Bool {
  every later in 0..entries.size {
    every earlier in 0..later { entries[earlier].span.start <= entries[later].span.start }
  }
}

// No entry ends after the `latest_end` of a root that it's under.
spec fn is_tree<T>(entries: [Timed<T>], latest_end: [Second]) -> Bool {
  if entries.size != latest_end.size { return false }
  if entries.size == 0 { return true }

  root = entries.size / 2
  (every entry in entries { entry.span.end <= latest_end[root] })
    and is_tree(entries[..root], latest_end[..root])
    and is_tree(entries[root + 1..], latest_end[root + 1..])
}

pub fn index<T: Copy + Owned>(take entries: List<Timed<T>>) -> Index<T> {
  claim is_permutation(result.entries, old entries)

  entries.sort_by(entry => entry.span.start)
  var latest_end: List<Second> = entries.map(entry => entry.span.end)
  _ = raise_roots(entries, edit latest_end[..])
  Index { entries, latest_end }
}

// Sets each root's end to the latest in its range, and returns the latest of all.
fn raise_roots<T>(entries: [Timed<T>], edit ends: [Second]) -> Second? {
  require entries.size == ends.size
  claim is_tree(entries, ends)
  claim every entry in entries { result is some(latest) and entry.span.end <= latest }

  if ends.is_empty() { return none }
  root = ends.size / 2
  var latest = entries[root].span.end
  if raise_roots(entries[..root], edit ends[..root]) is some(end) { latest = max(latest, end) }
  if raise_roots(entries[root + 1..], edit ends[root + 1..]) is some(end) {
    latest = max(latest, end)
  }

  ends[root] = latest
  latest
}

fn collect<T: Copy + Owned>(
  entries: [Timed<T>],
  latest_end: [Second],
  span: Span,
  edit found: List<Timed<T>>,
) {
  proved require are_in_order(entries) and is_tree(entries, latest_end)
  claim identical(found, old found + entries.filter(entry => entry.span.overlaps(span)))

  if entries.is_empty() { return }
  root = entries.size / 2
  if latest_end[root] <= span.start or entries[0].span.start >= span.end { return }

  collect(entries[..root], latest_end[..root], span, edit found)
  if entries[root].span.overlaps(span) { found.push(entries[root]) }
  collect(entries[root + 1..], latest_end[root + 1..], span, edit found)
}

// Returns the entries that overlap `span`, in order of their start.
pub fn Index.during(self, span: Span) -> List<Timed<T>> {
  claim identical(result, @entries.filter(entry => entry.span.overlaps(span)))

  var found = List<Timed<T>>()
  collect(@entries, @latest_end, span, edit found)
  found
}

// Returns the entries that start in `span`, even those that take no time.
pub fn Index.starting_in(self, span: Span) -> [Timed<T>] {
  rest = @entries[@entries.partition_point(entry => entry.span.start < span.start)..]
  rest[..rest.partition_point(entry => entry.span.start < span.end)]
}
