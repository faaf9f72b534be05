// What one rack sensor said over time, and where that leaves room for a bike to have left.
part proofs/timeline

pub type State = occupied | empty | offline

pub data Change { at: Moment, state: State }

// A stretch of time in which a sensor's state didn't change.
pub data Span { start: Moment, end: Moment, state: State } where start < end

pub fn Span.length(self) -> Duration { @end - @start }

// The time that a list is about. The sensor server's records may stop short of `end`.
pub data Window { start: Moment, recorded_until: Moment, end: Moment }
  where start <= recorded_until <= end

// Returns spans that cover the window with no holes, and reach back to the first change if that's
// earlier. The sensor counts as offline wherever nothing is known of it. The changes may be in any
// order, but those at the same moment are taken in the order given.
pub fn spans_of(changes: [Change], window: Window) -> List<Span> {
  claim is_timeline_of(result, changes, window)

  known = changes.sorted_by(change => change.at)

  proof readings_in_order(changes, known, window)

  var spans = List<Span>()
  var current = Change { at: window.start, state: :offline }
  for number, change in known {
    invariant current
      == if number == 0 { Change { at: window.start, state: :offline } } else { known[number - 1] }
    invariant is_timeline_until(spans, changes, window, min(current.at, window.recorded_until))

    spec before = spans
    extend(edit spans, current, min(change.at, window.recorded_until))
    current = change
  }

  extend(edit spans, current, window.recorded_until)
  extend(edit spans, Change { at: window.recorded_until, state: :offline }, window.end)
  spans
}

// A repeated state joins the span before it. Otherwise a sensor that said "empty" once a minute
// would seem to have nothing but brief flickers.
fn extend(edit spans: List<Span>, change: Change, end: Moment) {
  claim every changes: List<Change> {
    every window: Window {
      if change.at < end
          and is_timeline_until(old spans, changes, window, change.at)
          and holds_between(changes, window, change.state, change.at, end) {
        is_timeline_until(spans, changes, window, end)
      }
    }
  }

  claim if end <= change.at { spans == old spans }

  if end <= change.at { return }
  if edit spans.last() is some(last) and last.state == change.state {
    last.end = end
    return
  }

  spans.push(Span { start: change.at, end, state: change.state })
}

// Returns the spans that end after `start` and begin before `end`, of a list that's oldest first.
pub fn between(spans: [Span], start: Moment, end: Moment) -> [Span] {
  rest = spans[spans.partition_point(span => span.end <= start)..]
  rest[..rest.partition_point(span => span.start < end)]
}

// Returns the next Moment, as those count in microseconds. A period that stops short of its end
// needs this to take in `moment` itself.
pub fn just_after(moment: Moment) -> Moment { moment + 1us }

// Whether the sensor read "occupied" for longer than a blip.
pub fn Span.is_steady(self, flicker: Duration) -> Bool {
  @state == :occupied and @length() > flicker
}

// Whether the space stood empty for longer than a flicker.
pub fn Span.is_real_empty(self, flicker: Duration) -> Bool {
  @state == :empty and @length() > flicker
}

// Returns the spans by whose end the bike could have been taken out. Flickers are smoothed over,
// but those with no steady reading between them add up, so a sensor that keeps blipping over an
// empty space vouches for nothing.
pub fn gaps(spans: [Span], flicker: Duration) -> List<Span> {
  // Nothing longer than a flicker is smoothed over.
  claim every span in spans {
    if span.state != :occupied and span.end - span.start > flicker { result.has(span) }
  }

  // A lone flicker always is.
  claim every gap in result {
    any i in 0..spans.size { spans[i] == gap and not is_harmless(spans, i, flicker) }
  }

  // Flickers are a gap exactly when they add up to more than one.
  claim every i in 0..spans.size {
    if ends_gap(spans, i, flicker) { result.has(spans[i]) }
  }

  claim every gap in result {
    any i in 0..spans.size { spans[i] == gap and ends_gap(spans, i, flicker) }
  }

  var found = List<Span>(), unconfirmed = 0s
  spec var since = 0
  for index, span in spans {
    invariant 0 <= since <= index and (since == 0 or spans[since - 1].is_steady(flicker))
    invariant every i in since..index { not spans[i].is_steady(flicker) }
    invariant unconfirmed == time_off(spans, since, index)
    invariant every i in 0..index {
      if ends_gap(spans, i, flicker) { found.has(spans[i]) }
    }

    // Nothing else has been taken for a gap.
    invariant every gap in found {
      any i in 0..index { spans[i] == gap and ends_gap(spans, i, flicker) }
    }

    invariant unconfirmed >= 0s

    if span.is_steady(flicker) {
      unconfirmed = 0s
      spec since = index + 1
    } else if span.state != :occupied {
      unconfirmed += span.length()
      if unconfirmed > flicker { found.push(span) }
    }
  }

  found
}

// Returns the time from which no gap has any part before `moment`, or adds up with a flicker that
// has. It's none if the sensor hasn't read steadily since it was last off before then.
pub fn settled_from(spans: [Span], moment: Moment, flicker: Duration) -> Moment? {
  off = spans.find_last_where(span => span.state != :occupied and span.start < moment)
    else return moment
  max(moment, (try spans[off..].first_where(span => span.is_steady(flicker))).start)
}

// ## Terms for the claims

// What the server's records say that the sensor read at a moment: the state of its last change.
pub spec fn reading_at(changes: [Change], window: Window, moment: Moment) -> State {
  opaque

  claim every i in 0..changes.size {
    if moment < window.recorded_until and is_latest(changes, i, moment) {
      result == changes[i].state
    }
  }

  claim if moment >= window.recorded_until or every change in changes { change.at > moment } {
    result == :offline
  }

  if moment >= window.recorded_until { return :offline }
  for i in 0..changes.size {
    if is_latest(changes, i, moment) { return changes[i].state }
  }

  :offline
}

// Of changes at the same time, the one that was given last counts.
pub spec fn is_latest(changes: [Change], i: Int, moment: Moment) -> Bool {
  0 <= i < changes.size and changes[i].at <= moment and every j in 0..changes.size {
    changes[j].at > moment
      or changes[j].at < changes[i].at
      or (changes[j].at == changes[i].at and j <= i)
  }
}

// Whether the sensor read `state` all the time from `start` to just before `end`.
pub spec fn holds_between(
  changes: [Change],
  window: Window,
  state: State,
  start: Moment,
  end: Moment,
) -> Bool {
  every moment: Moment {
    if start <= moment < end { reading_at(changes, window, moment) == state }
  }
}

// Whether the sensor was empty or out all the time from `start` to just before `end`.
pub spec fn is_off_between(changes: [Change], window: Window, start: Moment, end: Moment) -> Bool {
  every moment: Moment {
    if start <= moment < end { reading_at(changes, window, moment) != :occupied }
  }
}

// Whether the spans cover the window, and each is a whole period in which the sensor read its
// state.
pub spec fn is_timeline_of(spans: [Span], changes: [Change], window: Window) -> Bool {
  is_timeline_until(spans, changes, window, window.end)
}

pub spec fn is_timeline_until(
  spans: [Span],
  changes: [Change],
  window: Window,
  end: Moment,
) -> Bool {
  if spans.size == 0 { return end <= window.start }
  spans[0].start <= window.start
    and spans[spans.size - 1].end == end
    and (every i in 1..spans.size {
      spans[i - 1].end == spans[i].start and spans[i - 1].state != spans[i].state
    })
    and every span in spans {
      holds_between(changes, window, span.state, span.start, span.end)
    }
}

// Whether a span reads occupied, or is a brief flicker that comes first or after a steady reading.
pub spec fn is_harmless(spans: [Span], index: Int, flicker: Duration) -> Bool {
  if not (0 <= index < spans.size) { return false }
  span = spans[index]
  if span.state == :occupied { return true }
  if span.end - span.start > flicker { return false }
  if index == 0 { return true }
  before = spans[index - 1]
  before.state == :occupied and before.end - before.start > flicker
}

// Whether the span at `last` ends a stretch in which the sensor was empty or out for more than a
// flicker in all, and never read occupied for longer than one.
pub spec fn ends_gap(spans: [Span], last: Int, flicker: Duration) -> Bool {
  0 <= last < spans.size and spans[last].state != :occupied and any first in 0..last + 1 {
    time_off(spans, first, last + 1) > flicker and every i in first..last + 1 {
      spans[i].state != :occupied or spans[i].end - spans[i].start <= flicker
    }
  }
}

// How long the spans from `first` to before `end` are empty or offline.
pub spec fn time_off(spans: [Span], first: Int, end: Int) -> Duration {
  claim result >= 0s
  decreases end

  if not (0 <= first < end <= spans.size) { return 0s }
  span = spans[end - 1]
  time_off(spans, first, end - 1) + if span.state == :occupied { 0s } else { span.end - span.start }
}
