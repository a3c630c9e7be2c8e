// sleep-en-route TRIP [NOTES...]
//
// Plans a trip's breaks and rests, and prints that plan beside the old planner's.
import cli
import io
import system
import ./comparison
import ./lot_notes { LotNotes }
import ./report
import ./trip { Trip }
import ./trip_file

const program = "sleep-en-route"

// Places a truck driver's breaks and overnight rests around parking and dock hours.
data Options {
  trip: cli.File,         // the route and the driver's limits, in JSON
  notes: List<cli.File>,  // CSV files that say when lots are full
}

Options is cli.Cli { trip as "TRIP", notes as "NOTES" }

type BadInput { message: Text }

fn read_trip(options: Options) -> Trip {
  var notes = LotNotes()
  for file in options.notes {
    text = io.read_text(file.path()) catch e { fail BadInput { message: e.unquoted() } }
    notes.add_file(text) catch e { fail BadInput { message: "{file}: {e}" } }
  }

  bytes = io.read(options.trip.path()) catch e { fail BadInput { message: e.unquoted() } }
  trip_file.parse(bytes, notes) catch e { fail BadInput { message: "{options.trip}: {e}" } }
}

fn report_error(exit_code: u8, message: Str) -> u8 {
  io.report(exit_code, system.unquoted_line("{program}: {message}"))
}

fn main() -> u8 {
  // A caller can tell from the exit code that the plans were cut short.
  claim if io.with_stdout failed _ { result == 3 }

  // Otherwise they were printed, and the code says whether there's a new one.
  claim if comparison.compare called and io.with_stdout never failed {
    any comparison.compare(trip) returned plans {
      io.printed() == report.text(trip, plans).bytes
        and result == if plans.new_plan is :found(_) { 0 } else { 1 }
    }
  }

  options = cli.read<Options>(program) catch e { return cli.report(e) }
  trip = read_trip(options) catch e { return report_error(2, e.message) }
  plans = comparison.compare(trip)
  io.with_stdout(print => print(report.text(trip, plans))) catch e {
    return report_error(3, "the output is incomplete: {e.text()}")
  }

  if plans.new_plan is :found(_) { 0 } else { 1 }
}
