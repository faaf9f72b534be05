// Lemmas that tie a sensor's spans to its changes.
part of timeline

// Once the changes are sorted, each one holds until the next.
proof fn readings_in_order(changes: [Change], known: [Change], window: Window) {
  require every j in 0..known.size {
    every i in 0..j { known[i].at <= known[j].at }
  }

  require every change in changes { known.has(change) }
  require every i in 0..known.size {
    if i + 1 == known.size or known[i + 1].at > known[i].at {
      any k in 0..changes.size {
        changes[k] == known[i] and is_latest(changes, k, known[i].at)
      }
    }
  }

  claim holds_between(changes, window, :offline, window.start, known.first()?.at else window.end)
  claim every i in 0..known.size {
    holds_between(
      changes,
      window,
      known[i].state,
      known[i].at,
      min(known.get(i + 1)?.at else window.end, window.recorded_until),
    )
  }
}

// Returns the position of the span that a moment falls in.
spec fn span_at(spans: [Span], moment: Moment) -> Int {
  spans.find_where(span => moment < span.end) else spans.size
}

pub proof fn spans_are_in_order(spans: [Span], changes: [Change], window: Window) {
  require is_timeline_of(spans, changes, window)
  claim every j in 0..spans.size {
    every i in 0..j { spans[i].end <= spans[j].start }
  }
}

pub proof fn spans_cover(spans: [Span], changes: [Change], window: Window, moment: Moment) {
  require is_timeline_of(spans, changes, window), window.start <= moment < window.end
  claim 0 <= span_at(spans, moment) < spans.size
  claim spans[span_at(spans, moment)].start <= moment < spans[span_at(spans, moment)].end
}

proof fn time_off_is_length(spans: [Span], first: Int, last: Int) {
  require 0 <= first <= last < spans.size
  require every i in 1..spans.size { spans[i - 1].end == spans[i].start }
  require every i in first..last + 1 { spans[i].state != :occupied }
  claim time_off(spans, first, last + 1) == spans[last].end - spans[first].start
  decreases last

  if first < last { time_off_is_length(spans, first, last - 1) }
}

// An empty period or an outage that's longer than a flicker shows in the spans, however it's made
// up.
pub proof fn long_absence_is_a_gap(
  spans: [Span],
  changes: [Change],
  window: Window,
  off: Moment,
  on: Moment,
  flicker: Duration,
) {
  require is_timeline_of(spans, changes, window), is_off_between(changes, window, off, on)
  require window.start <= off, on <= window.end, on - off > flicker >= 0s
  claim any i in 0..spans.size {
    spans[i].start < on <= spans[i].end and ends_gap(spans, i, flicker)
  }

  first = span_at(spans, off)
  last = span_at(spans, on - 1us)
  prove every i in first..last + 1 { spans[i].state != :occupied } by {
    prove reading_at(changes, window, max(off, spans[i].start)) == spans[i].state
  }

  time_off_is_length(spans, first, last)
}
