// Prints a walking list of the bikes that have stood too long in a station garage.
import cli
import io
import tasks
import ./attendants { Attendants }
import ./report
import ./sensors { Sensors }
import ./stay { Rules }
import ./survey { Records }
import ./timeline { Window }

// Lists overdue bikes, doubtful cases and suspect sensors. SENSORS_URL, SENSORS_TOKEN, SCANS_URL
// and SCANS_TOKEN say how to reach the two servers.
data Options {
  limit: Days = 28,  // how many days a bike may stay
  history: Days?,  // how many days of records to read, by default three times the limit
  flicker: Flicker = 2m,  // the longest break in a reading to smooth over
  at: Moment?,  // make the list for this time instead of now, as in 2027-03-01T09:00:00Z
  seal_after: Days?,  // also list the bikes to seal, which may have stood for more days than this
}
  where history is not some(days) or days > limit, "--history must be longer than --limit",
    seal_after is not some(days) or days < limit, "--seal-after must be less than --limit"

Options is cli.Cli {
  limit as "--limit DAYS",
  history as "--history DAYS",
  at as "--at TIME",
  seal_after as "--seal-after DAYS"
}

type Days = Int where 1 <= it <= 36_500
type Flicker = Duration where it >= 0s, "can't be negative"

type ReadFailure { message: LogLine }

// A list that's any older isn't made unless --at asks for it.
const max_list_age = 15m

// Returns the time to make the list for if there's no --at. A lag that's longer than a flicker
// would count as an outage of every sensor, and then nobody would be overdue.
fn default_time(now: Moment, recorded_until: Moment, flicker: Duration) -> Moment {
  if flicker < now - recorded_until <= max_list_age { recorded_until } else { now }
}

fn read_records(sensor_server: Sensors, scan_server: Attendants, options: Options) -> Records {
  claim if succeeds { result.is_well_formed() }
  claim if succeeds { Sensors.changes returned _ and Attendants.scans returned _ }

  var end = options.at else Clock.now()
  garage = sensor_server.garage() catch e {
    fail ReadFailure { message: "can't read the sensor server: {e}" }
  }

  if options.at is none {
    end = default_time(end, garage.recorded_until, options.flicker)
  }

  start = end - 24h * (options.history else (3 * options.limit))
  window = Window { start, recorded_until: max(start, min(garage.recorded_until, end)), end }
  (changes, scans) = tasks.all(
    () => sensor_server.changes(window) catch e {
      fail ReadFailure { message: "can't read the sensor server: {e}" }
    },
    () => scan_server.scans(window, options.flicker) catch e {
      fail ReadFailure { message: "can't read the attendants' server: {e}" }
    },
  )

  Records { window, aisles: garage.aisles, changes, scans }
}

fn main() -> u8 {
  // No list is printed from part of the data.
  claim before io.write_stdout(_) { read_records returned _ }

  options = cli.read<Options>("overstays") catch e { return cli.report(e) }
  (sensor_server, scan_server) = (sensors.connect(), attendants.connect()) catch e {
    return io.report(2, "overstays: {e}")
  }

  seal_after = options.seal_after.map(days => 24h * days)
  rules = Rules { limit: 24h * options.limit, flicker: options.flicker, seal_after }
  records = read_records(sensor_server, scan_server, options) catch failure {
    return io.report(1, "overstays: {failure.message}")
  }

  list = report.walking_list(survey.survey(records, rules), records.window, rules)
  io.write_stdout(list) catch e { return io.report(1, "overstays: can't print the list: {e}") }
  0
}
