// What one rack sensor said over time, and where that leaves room for a bike to have left.

pub type State = occupied | empty | offline

pub data Change { at: Moment, state: State }

// A stretch of time in which a sensor's state didn't change.
pub data Span { start: Moment, end: Moment, state: State } where start < end

pub fn Span.length(self) -> Duration { @end - @start }

// The time that a list is about. The sensor server's records may stop short of `end`.
pub data Window { start: Moment, recorded_until: Moment, end: Moment }
  where start <= recorded_until <= end

// Returns spans that cover the window with no holes, and reach back to the first change if that's
// earlier. The sensor counts as offline wherever nothing is known of it. The changes may be in any
// order, but those at the same moment are taken in the order given.
pub fn spans_of(changes: [Change], window: Window) -> List<Span> {
  known =
    changes.filter(change => change.at <= window.recorded_until).sorted_by(change => change.at)
  var spans = List<Span>()
  var current = Change { at: window.start, state: :offline }
  for change in known {
    extend(edit spans, current, change.at)
    current = change
  }

  extend(edit spans, current, window.recorded_until)
  extend(edit spans, Change { at: window.recorded_until, state: :offline }, window.end)
  spans
}

// A repeated state joins the span before it. Otherwise a sensor that said "empty" once a minute
// would seem to have nothing but brief flickers.
fn extend(edit spans: List<Span>, change: Change, end: Moment) {
  if end <= change.at { return }
  if edit spans.last() is some(last) and last.state == change.state {
    last.end = end
    return
  }

  spans.push(Span { start: change.at, end, state: change.state })
}

// Whether the sensor read "occupied" for longer than a blip.
pub fn Span.is_steady(self, flicker: Duration) -> Bool {
  @state == :occupied and @length() > flicker
}

// Whether the space stood empty for longer than a flicker.
pub fn Span.is_real_empty(self, flicker: Duration) -> Bool {
  @state == :empty and @length() > flicker
}

// Returns the spans by whose end the bike could have been taken out. Flickers are smoothed over,
// but those with no steady reading between them add up, so a sensor that keeps blipping over an
// empty space vouches for nothing.
pub fn gaps(spans: [Span], flicker: Duration) -> List<Span> {
  // Nothing longer than a flicker is smoothed over.
  claim every span in spans {
    if span.state != :occupied and span.end - span.start > flicker { result.has(span) }
  }

  // A lone flicker always is.
  claim every gap in result {
    any i in 0..spans.size { spans[i] == gap and not is_harmless(spans, i, flicker) }
  }

  // Flickers are a gap exactly when they add up to more than one.
  claim every i in 0..spans.size {
    if ends_break(spans, i, flicker) { result.has(spans[i]) }
  }

  claim every gap in result {
    any i in 0..spans.size { spans[i] == gap and ends_break(spans, i, flicker) }
  }

  var found = List<Span>(), unconfirmed = 0s
  spec var since = 0
  for index, span in spans {
    invariant 0 <= since <= index and (since == 0 or spans[since - 1].is_steady(flicker))
    invariant every i in since..index { not spans[i].is_steady(flicker) }
    invariant unconfirmed == time_off(spans, since, index)
    invariant every i in 0..index {
      if ends_break(spans, i, flicker) { found.has(spans[i]) }
    }

    invariant every gap in found {
      any i in 0..index { spans[i] == gap and ends_break(spans, i, flicker) }
    }

    invariant unconfirmed >= 0s
    invariant if index == 0 or spans[index - 1].is_steady(flicker) { unconfirmed == 0s }

    if span.is_steady(flicker) {
      unconfirmed = 0s
      spec since = index + 1
    } else if span.state != :occupied {
      unconfirmed += span.length()
      if unconfirmed > flicker { found.push(span) }
    }
  }

  found
}

// Whether a span reads occupied, or is a brief flicker that comes first or after a steady reading.
pub spec fn is_harmless(spans: [Span], index: Int, flicker: Duration) -> Bool {
  if not (0 <= index < spans.size) { return false }
  span = spans[index]
  if span.state == :occupied { return true }
  if span.end - span.start > flicker { return false }
  if index == 0 { return true }
  before = spans[index - 1]
  before.state == :occupied and before.end - before.start > flicker
}

// Whether the span at `last` ends a stretch in which the sensor was empty or out for more than a
// flicker in all, and never read occupied for longer than one.
pub spec fn ends_break(spans: [Span], last: Int, flicker: Duration) -> Bool {
  0 <= last < spans.size and spans[last].state != :occupied and any first in 0..last + 1 {
    time_off(spans, first, last + 1) > flicker and every i in first..last + 1 {
      spans[i].state != :occupied or spans[i].end - spans[i].start <= flicker
    }
  }
}

// How long the spans from `first` to before `end` are empty or offline.
pub spec fn time_off(spans: [Span], first: Int, end: Int) -> Duration {
  claim result >= 0s
  decreases end

  if not (0 <= first < end <= spans.size) { return 0s }
  span = spans[end - 1]
  time_off(spans, first, end - 1) + if span.state == :occupied { 0s } else { span.end - span.start }
}
