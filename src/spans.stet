// Stretches of time, in whole seconds.

// Seconds since 1970, in the range of a Moment.
pub type Second = Int where -(1 << 40) <= it <= 1 << 40

// From `start` up to, but not including, `end`.
pub data Span { start: Second, end: Second } where start <= end

pub fn Span.seconds(self) -> Int { @end - @start }

pub fn Span.has(self, second: Int) -> Bool { @start <= second < @end }
