// These tests run the real main on a simulated machine. They're grouped by subject.
//
// A test that has a whole report to check keeps it in test/reports, and then spells out just the
// part that it's about.
import server/scenarios { CommandResult, run_command, start_command, write_file }
import ./sample_files {
  cedar_and_big_oak, dock_json, lot_json, mill_and_store, overnight_route, same_day_route,
  trip_json,
}

const example_trip: Str = embed "../examples/trip.json"
const example_notes: Str = embed "../examples/lots.csv"
const example_plans: Str = embed "../examples/plans.txt"
const reports = embed "../test/reports/"

// The machine starts with the example, in the files "trip" and "notes".
fn with_tool(scene: fn()) {
  files = [("trip", example_trip), ("notes", example_notes)]
  scenarios.run(main, autostart: false, files: files.map(x => (x.0, x.1.bytes)), scene)
}

// Runs the command on these, in place of the example.
fn run_trip(trip: Str, notes: Str? = none) -> CommandResult {
  write_file("trip", trip)
  text = notes else return run_command("trip")
  write_file("notes", text)
  run_command("trip notes")
}

// The new plan sleeps at Cedar from 17:00, unless one of the notes says that it's full.
fn run_with_notes(notes: Str) -> CommandResult {
  route = [
    lot_json("Prairie", "3:30"),
    lot_json("Cedar", "3:45"),
    lot_json("Platte", "1:30"),
    lot_json("Big Oak", "1:45"),
    dock_json("Sidney", "3:30", "06:00-10:00", "1:30"),
  ]

  run_trip(trip_json("09:45", route), notes)
}

// A run that prints all of test/reports/NAME.txt, and nothing else.
fn report(name: Str, exit_code: Int = 0) -> CommandResult {
  (_, bytes) = reports.first_where(file => file.0 == "{name}.txt") else panic("no such report")
  CommandResult { exit_code, stdout: bytes.utf8_lossy() }
}

fn refusal_with(message: Str) -> CommandResult {
  CommandResult { exit_code: 2, stderr: "sleep-en-route: {message}\n" }
}

// The report from the new plan's heading on.
fn new_plan(run: CommandResult) -> Str {
  run.stdout.cut_text("NEW PLAN").1 else panic("the new plan is printed")
}

// The places at which the new plan parks.
fn new_stops(run: CommandResult) -> List<Text> {
  new_plan(run).lines().filter_map(line => line.cut_text("resting at ").1.map(place => "{place}"))
}

// ---- The plans and the verdict ----

test "the example makes the morning delivery that the old planner misses" with scenarios {
  with_tool(() => {
    expect run_command("trip notes") == CommandResult { stdout: example_plans }
  })
}

test "with no notes, both plans are valid" with scenarios {
  with_tool(() => {
    expect run_command("trip").stdout.ends_with("The new one arrives 0:30 earlier.\n")
    short = example_trip.replace("3:30", "0:10")
    expect run_trip(short).stdout.ends_with("and arrive at the same time.\n")
  })
}

test "the new plan finds a way where the old planner is stranded" with scenarios {
  with_tool(() => {
    route = [
      dock_json("Mill", "1:00", "01:00-02:00", "1:00"),
      dock_json("Sidney", "2:00", "00:00-24:00", "1:00"),
    ]

    used = `{"shift": "14:00", "driving": "11:00", "driving_since_break": "3:00"}`
    run = run_trip(trip_json("00:00", route, shift: "4:00", used: used))
    expect run == report("old_planner_stranded")
    expect run.stdout.contains("None: it's stranded at Yard.")
    expect new_plan(run).contains("24:00  resting at Yard")
  })
}

test "the new plan stops for less than a break when only that fits the shift" with scenarios {
  with_tool(() => {
    route = [dock_json("Sidney", "1:00", "07:10-08:00", "1:00", max_wait: "0:00")]
    used = `{"shift": "12:50", "driving": "6:00", "driving_since_break": "2:00"}`
    run = run_trip(trip_json("06:00", route, used: used))
    expect run == report("stop_shorter_than_break")
    expect new_plan(run).contains("0:10  resting at Yard")
  })
}

test "a lot beside the dock where the shift ran out has none left" with scenarios {
  with_tool(() => {
    route = [
      dock_json("Mill", "4:00", "06:00-18:00", "10:00"),
      dock_json("Mill annex", "0:00", "00:00-24:00", "1:00"),
      lot_json("Mill yard", "0:00"),
      dock_json("Store", "2:00", "06:00-18:00", "1:00"),
    ]

    run = run_trip(trip_json("06:00", route))
    expect run == report("shift_ends_at_dock")
    expect new_plan(run).contains("none left under the shift limit")
  })
}

test "a driver who starts out of hours at the dock has none left" with scenarios {
  with_tool(() => {
    route = [dock_json("Store", "0:00", "06:00-18:00", "1:00")]
    used = `{"shift": "9:00", "driving": "8:20", "driving_since_break": "8:20"}`
    run = run_trip(trip_json("10:00", route, used: used))
    expect run == report("starts_out_of_hours")
    expect new_plan(run).contains("none left under the limit between breaks")
  })
}

test "a name can't send control characters to the terminal" with scenarios {
  with_tool(() => {
    odd = example_trip.replace("Big Oak", `Big\u001b[2JOak`)
    expect run_trip(odd).stdout.contains("resting at Big\u{fffd}[2JOak")
  })
}

// ---- Exit codes ----

test "an impossible trip exits with 1" with scenarios {
  with_tool(() => {
    run = run_trip(example_trip.replace("1:45", "8:01"))
    expect run == report("impossible_example", exit_code: 1)
    expect new_plan(run).contains("no choice of stops gets to Big Oak")
  })
}

test "a leg that's over a limit makes a trip impossible, even after a rest" with scenarios {
  with_tool(() => {
    route = [
      lot_json("Cedar", "4:00"),
      lot_json("Elm", "8:01"),
      dock_json("Sidney", "1:00", "06:00-18:00", "1:00"),
    ]

    run = run_trip(trip_json("06:00", route))
    expect run == report("leg_too_long", exit_code: 1)
    expect new_plan(run).contains("no choice of stops gets to Elm")
  })
}

test "a command with no trip exits with 2" with scenarios {
  with_tool(() => {
    expect run_command("")
      == refusal_with("too few arguments for TRIP [NOTES...]: expected at least 1 (see --help)")
  })
}

test "bad input exits with 2, and names its file" with scenarios {
  with_tool(() => {
    write_file("vague", "lot,full\nBig Oak,evenings\n")
    (arguments, message) = each(
      ("x", "x: no such file or folder"),
      ("trip notes x", "x: no such file or folder"),
      ("notes", "notes: must be JSON, but has a syntax error at byte 0"),
      (
        "trip vague",
        "vague: full: must be two different times of day, such as 18:00-05:00 or 00:00-24:00, after any days, such as Sat or Mon-Fri, on line 2",
      ),
    )

    expect run_command(arguments) == refusal_with(message)
  })
}

test "a reader that goes away ends the tool with 141" with scenarios {
  with_tool(() => {
    process = start_command("trip")
    process.close_output()
    expect process.wait_for_exit(1m) == 141
  })
}

// ---- Pooling the notes ----

test "the notes in every file count, in whatever order they're given" with scenarios {
  with_tool(() => {
    write_file("ann", "lot,full\nCedar Rest Area,00:00-24:00\nBig Oak,00:00-12:00\n")
    write_file("bo", "lot,full\nPlatte Fuel,00:00-24:00\n")
    write_file("cy", "full,lot\n12:00-24:00,big oak\n")

    // Between them they leave no lot within reach of the dock. Any two of them leave one.
    all_three = each("ann bo cy", "ann cy bo", "bo ann cy", "bo cy ann", "cy ann bo", "cy bo ann")
    expect run_command("trip {all_three}").exit_code == 1
    expect new_stops(run_command("trip bo cy")).last() == "Cedar Rest Area"
    expect new_stops(run_command("trip ann cy")).last() == "Platte Fuel"
    expect new_stops(run_command("trip ann bo")).last() == "Big Oak"
  })
}

test "notes that are split among files give the same plans as one file" with scenarios {
  with_tool(() => {
    lines = example_notes.lines()
    for at in 1..lines.size { write_file("part{at}", "{lines[0]}\n{lines[at]}\n") }
    write_file("none", "{lines[0]}\n")
    parts = each("part1 part2 part3 part4 none", "none part4 part3 part2 part1 part1")
    expect run_command("trip {parts}") == CommandResult { stdout: example_plans }
  })
}

test "files of notes may differ in their columns and their line ends" with scenarios {
  with_tool(() => {
    write_file("trip", trip_json("09:45", overnight_route("06:00-10:00")))
    write_file("ann", "lot,full\r\nCedar,18:00-05:00\r\n,\r\nElm,00:00-24:00\r\n")
    write_file("bo", "by,full,lot\nBo,18:30-05:00,BIG OAK\nCy,17:20-17:40,cedar\n")
    run = run_command("trip ann bo")
    expect run == report("two_files_of_notes")
    expect new_plan(run).contains("lot fills in 0:20")
  })
}

test "a note counts when a phone has curled the apostrophe in its lot's name" with scenarios {
  with_tool(() => {
    trip = example_trip.replace("Cedar Rest Area", "Love's")
    notes = "lot,full\nLove's,21:00-05:00\nLove\u{2019}s,16:00-05:00\n"
    expect new_stops(run_trip(trip, notes)) == ["Prairie Plaza", "Big Oak"]
  })
}

test "a note counts when it leaves out its lot's punctuation" with scenarios {
  with_tool(() => {
    route = [
      lot_json("Cedar Rest Area", "7:00"),
      lot_json("Love's #12", "3:00"),
      dock_json("Sidney Foods", "3:00", "06:00-12:00", "1:30"),
    ]

    notes = "lot,full\nLoves 12,18:00-05:00\n"
    run = run_trip(trip_json("09:00", route, between_breaks: "11:00"), notes)
    expect run == report("note_without_punctuation")
    expect new_stops(run) == ["Cedar Rest Area"]
  })
}

test "notes are pooled however they punctuate a name" with scenarios {
  with_tool(() => {
    route = [
      lot_json("St. Paul (I-80)", "10:00"),
      dock_json("Sidney Foods", "3:00", "06:00-12:00", "1:30"),
    ]

    notes = "lot,full\nSt Paul I80,21:00-05:00\n\"st. paul, i-80\",19:30-20:00\n"
    run = run_trip(trip_json("09:00", route, between_breaks: "11:00"), notes)
    expect run == report("notes_pooled")
    expect new_plan(run).contains("lot fills in 0:30")
  })
}

test "a note with other letters or digits is on another lot" with scenarios {
  with_tool(() => {
    route = [
      lot_json("Love's #12", "10:00"),
      dock_json("Sidney Foods", "3:00", "06:00-12:00", "1:30"),
    ]

    notes = "lot,full\nLowe's #12,18:00-05:00\nLove's #21,18:00-05:00\nLove's,18:00-05:00\n"
    run = run_trip(trip_json("09:00", route, between_breaks: "11:00"), notes)
    expect run == report("notes_on_other_lots")
    expect new_plan(run).contains("no notes on this lot")
  })
}

// ---- Input that could be misread ----

test "ditto marks that could hide a note are refused, by the line on which the row begins"
    with scenarios {
  with_tool(() => {
    (notes, line) = each(
      (
        "lot,full,noted by\nPrairie,20:00-05:00,Ann\nPlatte,19:00-04:00,\"\nCedar,16:00-05:00,\"",
        3,
      ),
      (
        "lot,full,noted by,date,remark\nPlatte,19:00-04:00,Bo,Jan 4,tight\n"
          + "Big Oak,19:30-06:00,Ann,\",small\nCedar,16:00-05:00,\",\",\"\n",
        3,
      ),
      ("lot,full,noted by,remark\nBig Oak,19:30-06:00,\"\nCedar,16:00-05:00,\",tight\n", 2),
      ("lot,full,noted by\nBig Oak,19:30-06:00,\"\rCedar,16:00-05:00,\"\n", 2),
      ("lot,full,remark\nBig Oak,19:30-06:00,\"\nCedar,16:00-05:00,\"tight, dark\"\n", 2),
    )

    expect run_with_notes(notes) == refusal_with(
      "notes: the row that begins on line {line} has a line break inside quotes"
        + " (remove any ditto marks, and keep each note on one line)"
    )
  })
}

test "a ditto mark for the lot is refused" with scenarios {
  with_tool(() => {
    mark = each(`""""`, "\u{201d}", "-")
    expect run_with_notes("lot,full\nCedar,01:00-05:00\n{mark},16:00-18:00\n") == refusal_with(
      "notes: lot: must be the lot's name, written out in place of any ditto mark or dash, on line 3"
    )
  })
}

test "a period outside the full column is refused" with scenarios {
  with_tool(() => {
    (notes, line) = each(
      ("lot,full,by\nCedar,01:00-05:00,16:00-18:00\n", 2),
      ("lot,full,by Cedar,16:00-05:00,Ann\n", 1),
      ("lot,full,remark\nBig Oak,18:30-05:00,\nCedar,18:00-05:00,4:00-2:00\n", 3),
    )

    expect run_with_notes(notes) == refusal_with(
      "notes: line {line} has a period outside the full column"
        + " (give each period a line of its own, under a header that names lot and full)"
    )
  })
}

test "a misspelled field is refused" with scenarios {
  with_tool(() => {
    route = [dock_json("Sidney", "1:00", "09:00-12:00", "1:00", max_wait: "0:30")]
    on_one_line = trip_json("06:00", route).replace("\n", "")
    expect run_trip(on_one_line.replace("max_wait", "max_wiat")) == refusal_with(
      `trip: "route[0]": line 1: max_wiat isn't allowed here. Did you mean max_wait?`
    )
  })
}

test "hours on a 12-hour clock are refused, at a dock or in a note" with scenarios {
  with_tool(() => {
    hours = each("8:00-5:00", "Mon-Fri 10:00-6:30", "12:00-8:00")
    reason = "looks like 12-hour times, but times are on the 24-hour clock"
      + " (write 8:00-17:00 for a day's hours, or 8:00-05:00 for hours that do run past midnight)"
    expect run_trip(trip_json("16:45", [dock_json("Sidney", "2:00", hours, "1:00")]))
      == refusal_with("trip: \"route[0].open[0]\": {reason}")
    expect run_with_notes("lot,full\nCedar,{hours}\n")
      == refusal_with("notes: full: {reason}, on line 2")
  })
}

test "other hours with one digit, and remarks with commas, quotes or hours, are read"
    with scenarios {
  with_tool(() => {
    notes = "lot,full,remark\nCedar,18:00-5:00,\"tight, dark, loud\"\n"
      + "Big Oak,08:00-05:00,diner open 06:00-22:00\nElm,8:00-0:00,\"\"\"\"\n"
    run = run_trip(trip_json("09:45", overnight_route("6:00-10:00")), notes)
    expect run == report("odd_notes_are_read")
    expect run.stdout.contains("it parks at Big Oak when that's listed as full")
    expect new_plan(run).contains("lot fills in 1:00")
  })
}

// ---- Docks that are served later ----

test "the verdict tells of a dock that the new plan serves later" with scenarios {
  with_tool(() => {
    run = run_trip(trip_json("06:00", mill_and_store()))
    expect run == report("one_dock_later")
    expect run.stdout.ends_with("The new plan starts work at Mill 9:30 later than the old one.\n")
  })
}

test "each dock that's served later has a line, in route order" with scenarios {
  with_tool(() => {
    route = [
      dock_json("Shipper", "1:00", "06:00-12:00", "1:00"),
      lot_json("Ash", "6:00"),
      dock_json("Mill", "1:00", "00:30-16:00", "1:00", max_wait: "0:00"),
      dock_json("Cannery", "1:00", "00:00-24:00", "1:00"),
      lot_json("Birch", "1:00"),
      dock_json("Store", "3:00", "06:00-12:00", "1:00"),
    ]

    run = run_trip(trip_json("05:00", route))
    expect run == report("two_docks_later")
    expect run.stdout.lines().last_items(2) == [
      "The new plan starts work at Mill 10:00 later than the old one.",
      "The new plan starts work at Cannery 10:00 later than the old one.",
    ]
  })
}

test "no dock is compared with an old plan that isn't valid" with scenarios {
  with_tool(() => {
    run = run_trip(trip_json("06:00", mill_and_store()), "lot,full\nBirch,17:00-05:00\n")
    expect run == report("old_plan_not_valid")
    expect run.stdout.ends_with("Only the new plan is valid.\n")
  })
}

test "a delivery isn't put off when that gains no time and saves no stop" with scenarios {
  with_tool(() => {
    route = [
      lot_json("Cedar", "8:00"),
      dock_json("Mill", "4:00", "06:00-10:00", "1:00"),
      dock_json("Depot", "0:30", "13:00-17:00", "1:00"),
      dock_json("Sidney", "1:00", "06:00-18:00", "1:00"),
    ]

    run = run_trip(trip_json("08:00", route, sleep_in: each<Str?>(none, "true")))
    expect run == report("tie_goes_to_old_plan")
    expect new_plan(run).contains("day 2 06:00   1:00  working at Mill")
  })
}

// ---- Days of the week ----

test "a trip that leaves on Friday meets the weekend's hours" with scenarios {
  with_tool(() => {
    route = overnight_route("Mon-Fri 06:00-10:00, Sat 08:00-12:00")
    notes = "lot,full\nCedar,Sun-Thu 18:00-05:00\nBig Oak,Sun-Thu 18:30-05:00\n"
    run = run_trip(trip_json("Fri 09:45", route), notes)
    expect run == report("weekend_hours")
    expect new_plan(run).contains("Work starts on day 2 Sat 09:45.")
  })
}

test "the new plan stays parked all weekend to keep a dock's longest wait" with scenarios {
  with_tool(() => {
    route = [
      lot_json("Cedar", "7:00"),
      dock_json("Sidney", "5:00", "Mon-Fri 06:00-10:00", "1:30", max_wait: "1:00"),
    ]

    run = run_trip(trip_json("Fri 09:00", route), "lot,full\nCedar,Mon-Fri 18:00-05:00\n")
    expect run == report("parked_all_weekend")
    expect new_plan(run).contains("56:00  resting at Cedar")
  })
}

test "Sunday's full hours run into Monday, and a dock that never shuts is always open"
    with scenarios {
  with_tool(() => {
    route = same_day_route("Mon-Fri 00:00-24:00, SAT-SUN 00:00-24:00")
    notes = "lot,full\nCedar,Mon 18:00-05:00\nBig Oak,fri-sun 18:00-05:00\n"
    run = run_trip(trip_json("sun 20:00", route), notes)
    expect run == report("sunday_into_monday")
    expect run.stdout.contains("it parks at Big Oak when that's listed as full")
    expect new_plan(run).contains("dock is always open")
  })
}

test "a note with days counts every day if the trip has none" with scenarios {
  with_tool(() => {
    notes = "lot,full\nCedar,18:00-05:00\nBig Oak,Wed 18:00-05:00\n"
    run = run_trip(trip_json("12:00", same_day_route("06:00-23:00")), notes)
    expect run == report("note_counts_every_day")
    expect run.stdout.contains("it parks at Big Oak when that's listed as full")
  })
}

test "a dock with days is refused if the trip has none" with scenarios {
  with_tool(() => {
    open = each("Mon-Fri 06:00-16:00", "Mon-Sun 00:00-24:00")
    expect run_trip(trip_json("09:00", [dock_json("Sidney", "5:00", open, "1:30")]))
      == refusal_with("trip: departs needs a day, as in Fri 09:45, since a dock's hours have days")
  })
}

// ---- The weekly limit ----

test "the new plan restarts where the old one drives past the weekly limit" with scenarios {
  with_tool(() => {
    route = [
      lot_json("Cedar", "7:00"),
      lot_json("Big Oak", "3:00"),
      dock_json("Sidney", "7:00", "00:00-24:00", "1:00"),
    ]

    trip = trip_json("06:00", route, weekly: "14:00", used: `{"weekly": "4:00"}`)
    run = run_trip(trip, "lot,full\nCedar,12:00-22:00\nBig Oak,18:00-05:00\n")
    expect run == report("restart_on_the_way")
    expect new_stops(run) == ["Yard", "Cedar (restart)", "Big Oak"]
  })
}

test "the new plan leaves late, so that a wait doesn't use up the week" with scenarios {
  with_tool(() => {
    route = [
      dock_json("Mill", "1:00", "09:00-17:00", "2:00"),
      dock_json("Sidney", "5:00", "06:00-18:00", "1:30"),
    ]

    run = run_trip(trip_json("05:00", route, weekly: "70:00", used: `{"weekly": "62:00"}`))
    expect run == report("leaves_late_for_the_week")
    expect new_plan(run).contains("3:00  resting at Yard")
  })
}

test "a weekend at a lot is a restart" with scenarios {
  with_tool(() => {
    route = [
      lot_json("Cedar", "4:00"),
      dock_json("Mill", "1:00", "Mon-Fri 07:00-20:00", "2:00", max_wait: "0:00"),
      dock_json("Sidney", "4:00", "Mon-Fri 06:00-16:00", "1:30"),
    ]

    used = `{"shift": "5:00", "driving": "3:00", "driving_since_break": "1:00", "weekly": "66:00"}`
    trip = trip_json("Fri 14:00", route, weekly: "70:00", used: used)
    run = run_trip(trip, "lot,full\nCedar,Sun-Thu 18:00-05:00\n")
    expect run == report("weekend_is_restart")
    expect new_plan(run).contains("60:00  resting at Cedar (restart)")
  })
}

// ---- Sleeping in ----

test "a driver who sleeps in reaches the dock as it opens" with scenarios {
  with_tool(() => {
    trip = trip_json("09:45", overnight_route("13:00-17:00"), sleep_in: "true")
    run = run_trip(trip, "lot,full\nCedar,18:00-05:00\nBig Oak,18:30-05:00\n")
    expect run == report("sleeps_until_opening")
    expect new_plan(run).contains("Arrives at Sidney on day 2 13:00.")
  })
}

test "a rest that grows over the weekend is a restart" with scenarios {
  with_tool(() => {
    route = overnight_route("Mon-Fri 06:00-10:00")
    used = `{"weekly": "40:00"}`
    trip = trip_json("Fri 09:45", route, weekly: "70:00", used: used, sleep_in: "true")
    run = run_trip(trip, "lot,full\nCedar,Sun-Thu 18:00-05:00\nBig Oak,18:30-05:00\n")
    expect run == report("sleeps_into_restart")
    expect new_plan(run).contains("54:15  resting at Cedar (restart)")
  })
}

test "only the last full rest grows, and the break after it keeps its length" with scenarios {
  with_tool(() => {
    route = cedar_and_big_oak() + [
      lot_json("Elm", "4:45"),
      lot_json("Pine", "6:00"),
      dock_json("Sidney", "4:00", "12:00-16:00", "1:30"),
    ]

    trip = trip_json("09:45", route, sleep_in: "true")
    run = run_trip(trip, "lot,full\nCedar,18:00-05:00\nBig Oak,18:30-09:00\n")
    expect run == report("last_rest_grows")
    expect new_plan(run).contains("10:00  resting at Cedar")
    expect new_plan(run).contains("14:30  resting at Elm")
    expect new_plan(run).contains(" 0:30  resting at Pine")
  })
}

test "with no full rest, a rested driver leaves later" with scenarios {
  with_tool(() => {
    trip = trip_json("12:00", same_day_route("06:00-12:00"), sleep_in: "true")
    run = run_trip(trip, "lot,full\nBig Oak,18:30-05:00\n")
    expect run == report("sleeps_at_start")
    expect new_plan(run).contains("7:30  resting at Yard")
  })
}

test "with no full rest, a driver whose shift has begun doesn't sleep in" with scenarios {
  with_tool(() => {
    used = `{"shift": "1:00", "driving": "0:00", "driving_since_break": "0:00"}`
    trip = trip_json("12:00", same_day_route("23:30-06:00"), used: used, sleep_in: "true")
    run = run_trip(trip, "lot,full\nBig Oak,18:30-05:00\n")
    expect run == report("shift_has_begun")
    expect new_plan(run).contains("1:00  waiting at Sidney")
  })
}

test "a dock between the rest and the last dock leaves the plan as it is" with scenarios {
  with_tool(() => {
    route = cedar_and_big_oak() + [
      dock_json("Mill", "1:30", "06:00-18:00", "1:00"),
      dock_json("Sidney", "2:00", "13:00-17:00", "1:30"),
    ]

    trip = trip_json("09:45", route, sleep_in: "true")
    run = run_trip(trip, "lot,full\nCedar,18:00-05:00\nBig Oak,18:30-05:00\n")
    expect run == report("dock_after_rest")
    expect new_plan(run).contains("2:15  waiting at Sidney")
  })
}

test "the verdict gives the arrival after sleeping in" with scenarios {
  with_tool(() => {
    run = run_trip(trip_json("09:45", overnight_route("10:05-17:00"), sleep_in: "true"))
    expect run == report("verdict_after_sleeping")
    expect run.stdout.ends_with("The new one arrives 0:10 earlier.\n")
  })
}

test "a driver who sleeps in still arrives no later than by a valid old plan" with scenarios {
  with_tool(() => {
    run = run_trip(trip_json("09:45", overnight_route("13:00-17:00"), sleep_in: "true"))
    expect run == report("held_back_by_old_plan")
    expect new_plan(run).contains("2:45  waiting at Sidney")
    expect run.stdout.ends_with("Both plans are valid, and arrive at the same time.\n")
  })
}

test "a driver sleeps in only as long as a later stop's lot has room" with scenarios {
  with_tool(() => {
    route = [
      lot_json("Cedar", "7:00"),
      lot_json("Elm", "2:00"),
      lot_json("Pine", "5:00"),
      dock_json("Sidney", "4:00", "14:00-18:00", "1:00"),
    ]

    trip = trip_json("06:00", route, sleep_in: "true")
    run = run_trip(trip, "lot,full\nElm,14:00-05:00\nPine,08:00-20:00\n")
    expect run == report("held_back_by_lot")
    expect new_plan(run).contains("lot fills in 0:01")
    expect new_plan(run).contains("1:31  waiting at Sidney")
  })
}

test "an impossible trip is refused in the same way if the driver would sleep in" with scenarios {
  with_tool(() => {
    route = [dock_json("Sidney", "8:01", "13:00-17:00", "1:30")]
    refusal = run_trip(trip_json("09:45", route))
    expect refusal.exit_code == 1
    expect run_trip(trip_json("09:45", route, sleep_in: "true")) == refusal
  })
}

test "a sleep_in of false is the same as none" with scenarios {
  with_tool(() => {
    route = overnight_route("13:00-17:00")
    without = run_trip(trip_json("09:45", route))
    expect without.stdout.ends_with("The new one arrives 0:30 earlier.\n")
    expect run_trip(trip_json("09:45", route, sleep_in: "false")) == without
  })
}

test "sleep_in has to be true or false" with scenarios {
  with_tool(() => {
    value = each(`"yes"`, `"true"`, "1", "0", "null")
    reason = if value == "null" { "is null" } else { "must be true or false" }
    expect run_trip(trip_json("09:45", overnight_route("13:00-17:00"), sleep_in: value))
      == refusal_with("trip: \"sleep_in\": {reason}")
  })
}
