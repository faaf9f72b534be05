import ./helpers { at, spans_lasting }

fn window(recorded_until: Duration = 10h) -> Window {
  Window { start: at(0s), recorded_until: at(recorded_until), end: at(10h) }
}

fn change(offset: Duration, state: State) -> Change { Change { at: at(offset), state } }

test "a sensor that never reported is offline" {
  expect spans_of([], window()) == spans_lasting([(:offline, 10h)])
}

test "changes are sorted, and repeats are joined" {
  changes = [change(4h, :occupied), change(2h, :empty), change(1h, :empty), change(4h, :occupied)]
  expect spans_of(changes, window())
    == spans_lasting([(:offline, 1h), (:empty, 3h), (:occupied, 6h)])
}

test "time that the server hasn't recorded yet is an outage" {
  expect spans_of([change(0s, :occupied), change(8h, :empty)], window(7h))
    == spans_lasting([(:occupied, 7h), (:offline, 3h)])
}

type Hour = Int where -2 <= it <= 12

test "each moment has the state of the last change before it" (reports: List<(Hour, State)>) {
  spans = spans_of(reports.map(((hour, state)) => change(1h * hour, state)), window(9h))
  for hour in 0..10 {
    var expected = State.offline
    for earlier in -2..=hour {
      for (reported, state) in reports {
        if reported == earlier and hour < 9 { expected = state }
      }
    }

    covering = spans.filter(span => span.start <= at(1h * hour) < span.end)
    expect covering.map(span => span.state) == [expected]
  }

  for i in 1..spans.size {
    expect spans[i - 1].end == spans[i].start and spans[i - 1].state != spans[i].state
  }
}

fn gap_end(parts: [(State, Duration)]) -> Moment? { gaps(spans_lasting(parts), 2m).last()?.end }

test "a flicker is smoothed over, and anything longer is a gap" {
  state = each(State.empty, State.offline)
  expect gap_end([(:occupied, 1h), (state, 2m), (:occupied, 1h), (state, 2m)]) is none
  expect gap_end([(:occupied, 1h), (state, 121s), (:occupied, 1h)]) == at(1h + 121s)
}

test "flickers in a burst add up" {
  expect gap_end([(:occupied, 1h), (:empty, 1m), (:occupied, 1s), (:empty, 1m)]) is none
  expect gap_end([(:occupied, 1h), (:empty, 90s), (:occupied, 1m), (:empty, 90s)]) == at(1h + 4m)
  expect gap_end([(:occupied, 1h), (:empty, 90s), (:offline, 90s)]) == at(1h + 3m)
}
