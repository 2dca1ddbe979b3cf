// Spans and lengths of time.

// The time from `start` up to `end`.
pub data Span { start: Moment, end: Moment }

pub fn Span.length(self) -> Duration { @end - @start }

pub fn Span.covers(self, other: Span) -> Bool { @start <= other.start and other.end <= @end }

// A start at the very end of a grace period is still in time.
pub fn Span.runs_during(self, grace: Span) -> Bool { @start <= grace.end and grace.start < @end }

// The board and the options give lengths in minutes, and less than one is refused.
pub type Length = Duration where it >= 1m
