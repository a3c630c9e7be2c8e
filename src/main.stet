// sleep-en-route TRIP [NOTES...]
//
// Plans a trip's breaks and rests, and prints that plan beside the old planner's.
import cli
import io
import system
import ./comparison
import ./lot_names { lot_key }
import ./lot_notes { LotNotes, counts_as }
import ./notes_file { Note }
import ./periods { Period }
import ./report
import ./trip { Trip }
import ./trip_file

const program = "sleep-en-route"

// Places a truck driver's breaks and overnight rests around parking and dock hours.
data Options {
  trip: cli.File,         // the route and the driver's limits, in JSON
  notes: List<cli.File>,  // CSV files that say when lots are full
}

Options is cli.Cli { trip as "TRIP", notes as "NOTES" }

type BadInput { message: Text }

fn read_notes(file: cli.File) -> List<Note> {
  claim if succeeds {
    any io.read_text(path, _) returned text {
      path == file.path() and result == notes_file.parse(text)
    }
  }

  text = io.read_text(file.path()) catch e { fail BadInput { message: e.unquoted() } }
  notes_file.parse(text) catch e { fail BadInput { message: "{file}: {e}" } }
}

// A note in one of the files that have been read says that this lot is full in this period.
spec fn was_noted(key: Text, period: Period) -> Bool {
  any read_notes(_) returned notes { lot_notes.is_noted(notes, key, period) }
}

fn read_trip(options: Options) -> Trip {
  // Every file of notes is read, and a lot ahead is full in just the periods that they give it.
  claim if succeeds {
    every file in options.notes {
      any read_notes(read) returned _ { read == file }
    }
  }

  claim if succeeds {
    every place in result.route[1..] {
      if place.site is :lot(full) {
        every period: Period {
          full.has(period) == any noted: Period {
            was_noted(lot_key(place.name), noted) and counts_as(noted, period, result.has_weekday)
          }
        }
      }
    }
  }

  var notes = LotNotes()
  for file in options.notes {
    invariant every key: Text {
      every period: Period { notes.lists(key, period) == was_noted(key, period) }
    }

    notes.add(read_notes(file))
  }

  bytes = io.read(options.trip.path()) catch e { fail BadInput { message: e.unquoted() } }
  trip_file.parse(bytes, notes) catch e { fail BadInput { message: "{options.trip}: {e}" } }
}

fn report_error(exit_code: u8, message: Str) -> u8 {
  io.report(exit_code, system.unquoted_line("{program}: {message}"))
}

fn main() -> u8 {
  // What's planned is the trip that the command line names, with all of its notes.
  claim before comparison.compare(trip) {
    any cli.read<Options>(_, _, _, _, _) returned options {
      any read_trip(given) returned read { given == options and read == trip }
    }
  }

  // A trip that the command line names is either planned, or refused as bad input.
  claim cli.read<Options> called
  claim after cli.read<Options>(_, _, _, _, _) returned _ { read_trip called }
  claim after read_trip(_) returned _ { comparison.compare called }
  claim if read_trip failed _ { result == 2 and io.with_stdout never called }

  // A caller can tell from the exit code that the plans were cut short.
  claim if io.with_stdout failed _ { result == 3 }

  // Otherwise they were printed, and the code says whether there's a new one.
  claim if comparison.compare called and io.with_stdout never failed {
    any comparison.compare(trip) returned plans {
      io.printed() == report.text(trip, plans).bytes
        and result == if plans.new_plan is :found(_) { 0 } else { 1 }
    }
  }

  options = cli.read<Options>(program) catch e { return cli.report(e) }
  trip = read_trip(options) catch e { return report_error(2, e.message) }
  plans = comparison.compare(trip)
  io.with_stdout(print => print(report.text(trip, plans))) catch e {
    return report_error(3, "the output is incomplete: {e.text()}")
  }

  if plans.new_plan is :found(_) { 0 } else { 1 }
}
