// Stretches of time, in whole seconds.

// Seconds since 1970, in the range of a Moment.
pub type Second = Int where -(1 << 40) <= it <= 1 << 40

// From `start` up to, but not including, `end`.
pub data Span { start: Second, end: Second } where start <= end

pub fn Span.seconds(self) -> Int { @end - @start }

pub fn Span.has(self, second: Int) -> Bool { @start <= second < @end }

// Whether they have a second in common. An empty span has none.
pub fn Span.overlaps(self, other: Span) -> Bool { max(@start, other.start) < min(@end, other.end) }

// Returns the part of this span that's inside `other`.
pub fn Span.within(self, other: Span) -> Span {
  require @overlaps(other)

  Span { start: max(@start, other.start), end: min(@end, other.end) }
}

pub data Timed<T> { span: Span, value: T }

// Finds what overlaps a span without reading the rest, since a system may reuse one conversation's
// name for months. The entries are sorted by start, and the middle of each range is the root of a
// search tree over that range.
pub type Index<T: Copy + Owned> {
  pub readonly entries: List<Timed<T>>,
  latest_end: List<Second>,  // for each root, the latest end in its range
}

pub fn index<T: Copy + Owned>(take entries: List<Timed<T>>) -> Index<T> {
  entries.sort_by(entry => entry.span.start)
  var latest_end: List<Second> = entries.map(entry => entry.span.end)
  _ = raise_roots(edit latest_end[..])
  Index { entries, latest_end }
}

// Replaces each root's end with the latest in its range, and returns the latest of all.
fn raise_roots(edit ends: [Second]) -> Second? {
  if ends.is_empty() { return none }
  root = ends.size / 2
  if raise_roots(edit ends[..root]) is some(end) { ends[root] = max(ends[root], end) }
  if raise_roots(edit ends[root + 1..]) is some(end) { ends[root] = max(ends[root], end) }
  ends[root]
}

fn Index.collect(self, low: Size, high: Size, span: Span, edit found: List<Timed<T>>) {
  if low >= high { return }
  root = low + (high - low) / 2
  if @latest_end[root] <= span.start or @entries[low].span.start >= span.end { return }

  @collect(low, root, span, edit found)
  if @entries[root].span.overlaps(span) { found.push(@entries[root]) }
  @collect(root + 1, high, span, edit found)
}

// Returns the entries that overlap `span`, in order of their start.
pub fn Index.during(self, span: Span) -> List<Timed<T>> {
  var found = List<Timed<T>>()
  @collect(0, @entries.size, span, edit found)
  found
}

// Returns the entries that start in `span`, even those that take no time.
pub fn Index.starting_in(self, span: Span) -> [Timed<T>] {
  rest = @entries[@entries.partition_point(entry => entry.span.start < span.start)..]
  rest[..rest.partition_point(entry => entry.span.start < span.end)]
}
