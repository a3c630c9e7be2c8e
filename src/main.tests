// These tests run the real main on a simulated machine.
import server/scenarios { CommandResult, run_command, start_command, write_file }

const example_trip: Str = embed "../examples/trip.json"
const example_notes: Str = embed "../examples/lots.csv"
const example_plans: Str = embed "../examples/plans.txt"
const reports = embed "../test/reports/"

fn with_tool(scene: fn()) {
  files = [("trip", example_trip), ("notes", example_notes)]
  scenarios.run(main, autostart: false, files: files.map(x => (x.0, x.1.bytes)), scene)
}

// A run that prints all of test/reports/NAME.txt, and nothing else.
fn report(name: Str, exit_code: Int = 0) -> CommandResult {
  (_, bytes) = reports.first_where(file => file.0 == "{name}.txt") else panic("no such report")
  CommandResult { exit_code, stdout: bytes.utf8_lossy() }
}

test "the example makes the morning delivery that the old planner misses" with scenarios {
  with_tool(() => {
    expect run_command("trip notes") == CommandResult { stdout: example_plans }
  })
}

test "with no notes, both plans are valid" with scenarios {
  with_tool(() => {
    expect run_command("trip").stdout.ends_with("The new one arrives 0:30 earlier.\n")
    write_file("short", example_trip.replace("3:30", "0:10"))
    expect run_command("short").stdout.ends_with("and arrive at the same time.\n")
  })
}

test "an impossible trip exits with 1" with scenarios {
  with_tool(() => {
    write_file("far", example_trip.replace("1:45", "8:01"))
    expect run_command("far") == report("impossible_example", exit_code: 1)
  })
}

test "a name can't send control characters to the terminal" with scenarios {
  with_tool(() => {
    write_file("odd", example_trip.replace("Big Oak", `Big\u001b[2JOak`))
    expect run_command("odd").stdout.contains("resting at Big\u{fffd}[2JOak")
  })
}

test "bad input exits with 2, and names its file" with scenarios {
  with_tool(() => {
    write_file("vague", "lot,full\nBig Oak,evenings\n")
    (arguments, message) = each(
      ("x", "x: no such file or folder"),
      ("trip notes x", "x: no such file or folder"),
      ("notes", "notes: must be JSON, but has a syntax error at byte 0"),
      (
        "trip vague",
        "vague: full: must be two different times of day, such as 18:00-05:00 or 00:00-24:00, after any days, such as Sat or Mon-Fri, on line 2",
      ),
    )

    expect run_command(arguments)
      == CommandResult { exit_code: 2, stderr: "sleep-en-route: {message}\n" }
  })
}

test "a reader that goes away ends the tool with 141" with scenarios {
  with_tool(() => {
    process = start_command("trip")
    process.close_output()
    expect process.wait_for_exit(1m) == 141
  })
}

test "a command with no trip exits with 2" with scenarios {
  with_tool(() => {
    stderr =
      "sleep-en-route: too few arguments for TRIP [NOTES...]: expected at least 1 (see --help)\n"
    expect run_command("") == CommandResult { exit_code: 2, stderr }
  })
}

// The places at which the new plan parks.
fn new_stops(arguments: Str) -> List<Text> {
  printed = run_command(arguments).stdout
  (_, some(new_plan)) = printed.cut_text("NEW PLAN") else panic("the new plan is printed")
  new_plan.lines().filter_map(line => line.cut_text("resting at ").1.map(place => "{place}"))
}

test "the notes in every file count, in whatever order they're given" with scenarios {
  with_tool(() => {
    write_file("ann", "lot,full\nCedar Rest Area,00:00-24:00\nBig Oak,00:00-12:00\n")
    write_file("bo", "lot,full\nPlatte Fuel,00:00-24:00\n")
    write_file("cy", "full,lot\n12:00-24:00,big oak\n")

    // Between them they leave no lot within reach of the dock. Any two of them leave one.
    all_three = each("ann bo cy", "ann cy bo", "bo ann cy", "bo cy ann", "cy ann bo", "cy bo ann")
    expect run_command("trip {all_three}").exit_code == 1
    expect new_stops("trip bo cy").last() == "Cedar Rest Area"
    expect new_stops("trip ann cy").last() == "Platte Fuel"
    expect new_stops("trip ann bo").last() == "Big Oak"
  })
}

test "notes that are split among files give the same plans as one file" with scenarios {
  with_tool(() => {
    lines = example_notes.lines()
    for at in 1..lines.size { write_file("part{at}", "{lines[0]}\n{lines[at]}\n") }
    write_file("none", "{lines[0]}\n")
    parts = each("part1 part2 part3 part4 none", "none part4 part3 part2 part1 part1")
    expect run_command("trip {parts}") == CommandResult { stdout: example_plans }
  })
}

test "ditto marks beside two notes can't hide the second" with scenarios {
  with_tool(() => {
    write_file(
      "dittos",
      """
        lot,full,noted by
        Prairie Plaza,20:00-05:00,Ann
        Platte Fuel,19:00-04:00,"
        Cedar Rest Area,16:00-05:00,"
        """,
    )

    stderr = "sleep-en-route: dittos: the row that begins on line 3 has a line break inside quotes"
      + " (remove any ditto marks, and keep each note on one line)\n"
    expect run_command("trip dittos") == CommandResult { exit_code: 2, stderr }
  })
}

test "a note counts when a phone has curled the apostrophe in its lot's name" with scenarios {
  with_tool(() => {
    write_file("loves", example_trip.replace("Cedar Rest Area", "Love's"))
    write_file("phone", "lot,full\nLove's,21:00-05:00\nLove\u{2019}s,16:00-05:00\n")
    expect new_stops("loves phone") == ["Prairie Plaza", "Big Oak"]
  })
}

fn lot_json(name: Str, drive: Str) -> Text {
  "\{\"type\": \"lot\", \"name\": \"{name}\", \"drive\": \"{drive}\"}"
}

// Commas part the periods in `open`. `more` has any further fields, each after a comma.
fn dock_json(name: Str, drive: Str, open: Str, work: Str, more: Str = "") -> Text {
  periods = open.replace(", ", `", "`)
  """
    \{"type": "dock", "name": "{name}", "drive": "{drive}",
      "open": ["{periods}"], "work": "{work}"{more}}
    """
}

fn trip_json(
  departs: Str,
  route: [Text],
  between_breaks: Str = "8:00",
  more: Str = "",
  weekly: Str? = none,
) -> Text {
  weekly_limit =
    weekly.map(hours => ", \"weekly\": \"{hours}\", \"restart_length\": \"34:00\"") else ""
  """
    \{"start": "Yard", "departs": "{departs}",
      "limits": \{"driving": "11:00", "shift": "14:00", "driving_between_breaks": "{between_breaks}",
        "break_length": "0:30", "rest_length": "10:00"{weekly_limit}},
      "route": [{route.join(", ")}]{more}}
    """
}

test "a note counts when it leaves out its lot's punctuation" with scenarios {
  with_tool(() => {
    route = [
      lot_json("Cedar Rest Area", "7:00"),
      lot_json("Love's #12", "3:00"),
      dock_json("Sidney Foods", "3:00", "06:00-12:00", "1:30"),
    ]

    write_file("trip", trip_json("09:00", route, between_breaks: "11:00"))
    write_file("notes", "lot,full\nLoves 12,18:00-05:00\n")
    expect run_command("trip notes") == report("note_without_punctuation")
  })
}

test "notes are pooled however they punctuate a name" with scenarios {
  with_tool(() => {
    route = [
      lot_json("St. Paul (I-80)", "10:00"),
      dock_json("Sidney Foods", "3:00", "06:00-12:00", "1:30"),
    ]

    write_file("trip", trip_json("09:00", route, between_breaks: "11:00"))
    write_file("notes", "lot,full\nSt Paul I80,21:00-05:00\n\"st. paul, i-80\",19:30-20:00\n")
    expect run_command("trip notes") == report("notes_pooled")
  })
}

test "a note with other letters or digits is on another lot" with scenarios {
  with_tool(() => {
    route = [
      lot_json("Love's #12", "10:00"),
      dock_json("Sidney Foods", "3:00", "06:00-12:00", "1:30"),
    ]

    write_file("trip", trip_json("09:00", route, between_breaks: "11:00"))
    write_file(
      "notes",
      "lot,full\nLowe's #12,18:00-05:00\nLove's #21,18:00-05:00\nLove's,18:00-05:00\n",
    )
    expect run_command("trip notes") == report("notes_on_other_lots")
  })
}

test "the verdict tells of a dock that the new plan serves later" with scenarios {
  with_tool(() => {
    route = [
      lot_json("Ash", "7:00"),
      dock_json("Mill", "1:00", "00:00-24:00", "1:00"),
      lot_json("Birch", "2:00"),
      dock_json("Store", "3:00", "06:00-12:00", "1:00"),
    ]

    write_file("trip", trip_json("06:00", route))
    expect run_command("trip") == report("one_dock_later")
  })
}

test "each dock that's served later has a line, in route order" with scenarios {
  with_tool(() => {
    route = [
      dock_json("Shipper", "1:00", "06:00-12:00", "1:00"),
      lot_json("Ash", "6:00"),
      dock_json("Mill", "1:00", "00:30-16:00", "1:00", more: `, "max_wait": "0:00"`),
      dock_json("Cannery", "1:00", "00:00-24:00", "1:00"),
      lot_json("Birch", "1:00"),
      dock_json("Store", "3:00", "06:00-12:00", "1:00"),
    ]

    write_file("trip", trip_json("05:00", route))
    expect run_command("trip") == report("two_docks_later")
  })
}

test "no dock is compared with an old plan that isn't valid" with scenarios {
  with_tool(() => {
    route = [
      lot_json("Ash", "7:00"),
      dock_json("Mill", "1:00", "00:00-24:00", "1:00"),
      lot_json("Birch", "2:00"),
      dock_json("Store", "3:00", "06:00-12:00", "1:00"),
    ]

    write_file("trip", trip_json("06:00", route))
    write_file("notes", "lot,full\nBirch,17:00-05:00\n")
    expect run_command("trip notes") == report("old_plan_not_valid")
  })
}

test "a lot beside the dock where the shift ran out has none left" with scenarios {
  with_tool(() => {
    route = [
      dock_json("Mill", "4:00", "06:00-18:00", "10:00"),
      dock_json("Mill annex", "0:00", "00:00-24:00", "1:00"),
      lot_json("Mill yard", "0:00"),
      dock_json("Store", "2:00", "06:00-18:00", "1:00"),
    ]

    write_file("trip", trip_json("06:00", route))
    expect run_command("trip") == report("shift_ends_at_dock")
  })
}

test "a driver who starts out of hours at the dock has none left" with scenarios {
  with_tool(() => {
    route = [dock_json("Store", "0:00", "06:00-18:00", "1:00")]

    used = `, "used": {"shift": "9:00", "driving": "8:20", "driving_since_break": "8:20"}`
    write_file("trip", trip_json("10:00", route, more: used))
    expect run_command("trip") == report("starts_out_of_hours")
  })
}

test "the new plan restarts where the old one drives past the weekly limit" with scenarios {
  with_tool(() => {
    route = [
      lot_json("Cedar", "7:00"),
      lot_json("Big Oak", "3:00"),
      dock_json("Sidney", "7:00", "00:00-24:00", "1:00"),
    ]

    used = `, "used": {"weekly": "4:00"}`
    write_file("trip", trip_json("06:00", route, more: used, weekly: "14:00"))
    write_file("notes", "lot,full\nCedar,12:00-22:00\nBig Oak,18:00-05:00\n")
    expect run_command("trip notes") == report("restart_on_the_way")
  })
}

test "the new plan leaves late, so that a wait doesn't use up the week" with scenarios {
  with_tool(() => {
    route = [
      dock_json("Mill", "1:00", "09:00-17:00", "2:00"),
      dock_json("Sidney", "5:00", "06:00-18:00", "1:30"),
    ]

    used = `, "used": {"weekly": "62:00"}`
    write_file("trip", trip_json("05:00", route, more: used, weekly: "70:00"))
    expect run_command("trip") == report("leaves_late_for_the_week")
  })
}

test "a note with days counts every day if the trip has none" with scenarios {
  with_tool(() => {
    route = [
      lot_json("Cedar", "5:00"),
      lot_json("Big Oak", "3:00"),
      dock_json("Sidney", "2:00", "06:00-23:00", "1:00"),
    ]

    write_file("trip", trip_json("12:00", route))
    write_file("notes", "lot,full\nCedar,18:00-05:00\nBig Oak,Wed 18:00-05:00\n")
    expect run_command("trip notes") == report("note_counts_every_day")
  })
}

test "a dock with days is refused if the trip has none" with scenarios {
  with_tool(() => {
    open = each("Mon-Fri 06:00-16:00", "Mon-Sun 00:00-24:00")
    write_file("trip", trip_json("09:00", [dock_json("Sidney", "5:00", open, "1:30")]))
    stderr =
      "sleep-en-route: trip: departs needs a day, as in Fri 09:45, since a dock's hours have days\n"
    expect run_command("trip") == CommandResult { exit_code: 2, stderr }
  })
}

test "a trip that leaves on Friday meets the weekend's hours" with scenarios {
  with_tool(() => {
    route = [
      lot_json("Cedar", "7:15"),
      lot_json("Big Oak", "3:15"),
      dock_json("Sidney", "3:30", "Mon-Fri 06:00-10:00, Sat 08:00-12:00", "1:30"),
    ]

    write_file("trip", trip_json("Fri 09:45", route))
    write_file("notes", "lot,full\nCedar,Sun-Thu 18:00-05:00\nBig Oak,Sun-Thu 18:30-05:00\n")
    expect run_command("trip notes") == report("weekend_hours")
  })
}

test "the new plan stays parked all weekend to keep a dock's longest wait" with scenarios {
  with_tool(() => {
    route = [
      lot_json("Cedar", "7:00"),
      dock_json("Sidney", "5:00", "Mon-Fri 06:00-10:00", "1:30", more: `, "max_wait": "1:00"`),
    ]

    write_file("trip", trip_json("Fri 09:00", route))
    write_file("notes", "lot,full\nCedar,Mon-Fri 18:00-05:00\n")
    expect run_command("trip notes") == report("parked_all_weekend")
  })
}

test "Sunday's full hours run into Monday, and a dock that never shuts is always open"
    with scenarios {
  with_tool(() => {
    route = [
      lot_json("Cedar", "5:00"),
      lot_json("Big Oak", "3:00"),
      dock_json("Sidney", "2:00", "Mon-Fri 00:00-24:00, SAT-SUN 00:00-24:00", "1:00"),
    ]

    write_file("trip", trip_json("sun 20:00", route))
    write_file("notes", "lot,full\nCedar,Mon 18:00-05:00\nBig Oak,fri-sun 18:00-05:00\n")
    expect run_command("trip notes") == report("sunday_into_monday")
  })
}

test "a weekend at a lot is a restart" with scenarios {
  with_tool(() => {
    route = [
      lot_json("Cedar", "4:00"),
      dock_json("Mill", "1:00", "Mon-Fri 07:00-20:00", "2:00", more: `, "max_wait": "0:00"`),
      dock_json("Sidney", "4:00", "Mon-Fri 06:00-16:00", "1:30"),
    ]

    used = `, "used": {"shift": "5:00", "driving": "3:00", "driving_since_break": "1:00", "weekly": "66:00"}`
    write_file("trip", trip_json("Fri 14:00", route, more: used, weekly: "70:00"))
    write_file("notes", "lot,full\nCedar,Sun-Thu 18:00-05:00\n")
    expect run_command("trip notes") == report("weekend_is_restart")
  })
}

const sleep_in = `, "sleep_in": true`

test "a driver who sleeps in reaches the dock as it opens" with scenarios {
  with_tool(() => {
    route = [
      lot_json("Cedar", "7:15"),
      lot_json("Big Oak", "3:15"),
      dock_json("Sidney", "3:30", "13:00-17:00", "1:30"),
    ]

    write_file("trip", trip_json("09:45", route, more: sleep_in))
    write_file("notes", "lot,full\nCedar,18:00-05:00\nBig Oak,18:30-05:00\n")
    expect run_command("trip notes") == report("sleeps_until_opening")
  })
}

test "a rest that grows over the weekend is a restart" with scenarios {
  with_tool(() => {
    route = [
      lot_json("Cedar", "7:15"),
      lot_json("Big Oak", "3:15"),
      dock_json("Sidney", "3:30", "Mon-Fri 06:00-10:00", "1:30"),
    ]

    used = `, "used": {"weekly": "40:00"}`
    write_file("trip", trip_json("Fri 09:45", route, more: sleep_in + used, weekly: "70:00"))
    write_file("notes", "lot,full\nCedar,Sun-Thu 18:00-05:00\nBig Oak,18:30-05:00\n")
    expect run_command("trip notes") == report("sleeps_into_restart")
  })
}

test "only the last full rest grows, and the break after it keeps its length" with scenarios {
  with_tool(() => {
    route = [
      lot_json("Cedar", "7:15"),
      lot_json("Big Oak", "3:15"),
      lot_json("Elm", "4:45"),
      lot_json("Pine", "6:00"),
      dock_json("Sidney", "4:00", "12:00-16:00", "1:30"),
    ]

    write_file("trip", trip_json("09:45", route, more: sleep_in))
    write_file("notes", "lot,full\nCedar,18:00-05:00\nBig Oak,18:30-09:00\n")
    expect run_command("trip notes") == report("last_rest_grows")
  })
}

test "with no full rest, a rested driver leaves later" with scenarios {
  with_tool(() => {
    route = [
      lot_json("Cedar", "5:00"),
      lot_json("Big Oak", "3:00"),
      dock_json("Sidney", "2:00", "06:00-12:00", "1:00"),
    ]

    write_file("trip", trip_json("12:00", route, more: sleep_in))
    write_file("notes", "lot,full\nBig Oak,18:30-05:00\n")
    expect run_command("trip notes") == report("sleeps_at_start")
  })
}

test "with no full rest, a driver whose shift has begun doesn't sleep in" with scenarios {
  with_tool(() => {
    route = [
      lot_json("Cedar", "5:00"),
      lot_json("Big Oak", "3:00"),
      dock_json("Sidney", "2:00", "23:30-06:00", "1:00"),
    ]

    used = `, "used": {"shift": "1:00", "driving": "0:00", "driving_since_break": "0:00"}`
    write_file("trip", trip_json("12:00", route, more: sleep_in + used))
    write_file("notes", "lot,full\nBig Oak,18:30-05:00\n")
    expect run_command("trip notes") == report("shift_has_begun")
  })
}

test "a dock between the rest and the last dock leaves the plan as it is" with scenarios {
  with_tool(() => {
    route = [
      lot_json("Cedar", "7:15"),
      lot_json("Big Oak", "3:15"),
      dock_json("Mill", "1:30", "06:00-18:00", "1:00"),
      dock_json("Sidney", "2:00", "13:00-17:00", "1:30"),
    ]

    write_file("trip", trip_json("09:45", route, more: sleep_in))
    write_file("notes", "lot,full\nCedar,18:00-05:00\nBig Oak,18:30-05:00\n")
    expect run_command("trip notes") == report("dock_after_rest")
  })
}

test "the verdict gives the arrival after sleeping in" with scenarios {
  with_tool(() => {
    route = [
      lot_json("Cedar", "7:15"),
      lot_json("Big Oak", "3:15"),
      dock_json("Sidney", "3:30", "10:05-17:00", "1:30"),
    ]

    write_file("trip", trip_json("09:45", route, more: sleep_in))
    expect run_command("trip") == report("verdict_after_sleeping")
  })
}

fn write_trip_to_sidney(more: Str) {
  route = [
    lot_json("Cedar", "7:15"),
    lot_json("Big Oak", "3:15"),
    dock_json("Sidney", "3:30", "13:00-17:00", "1:30"),
  ]

  write_file("trip", trip_json("09:45", route, more: more))
}

test "sleep_in has to be true or false" with scenarios {
  with_tool(() => {
    value = each(`"yes"`, `"true"`, "1", "0", "null")
    write_trip_to_sidney(`, "sleep_in": ` + value)
    reason = if value == "null" { "is null" } else { "must be true or false" }
    stderr = "sleep-en-route: trip: \"sleep_in\": {reason}\n"
    expect run_command("trip") == CommandResult { exit_code: 2, stderr }
  })
}

test "a sleep_in of false is the same as none" with scenarios {
  with_tool(() => {
    write_trip_to_sidney("")
    without = run_command("trip")
    expect without.stdout.ends_with("The new one arrives 0:30 earlier.\n")
    write_trip_to_sidney(`, "sleep_in": false`)
    expect run_command("trip") == without
  })
}

test "a driver who sleeps in still arrives no later than by a valid old plan" with scenarios {
  with_tool(() => {
    write_trip_to_sidney(sleep_in)
    new_plan = """
      NEW PLAN
      Arrives at Sidney on day 2 10:15. Work starts on day 2 13:00.

      From           For  Doing
      day 1 09:45   7:15  driving to Cedar
      day 1 17:00  10:30  resting at Cedar
      day 2 03:30   6:45  driving to Sidney
      day 2 10:15   2:45  waiting at Sidney
      day 2 13:00   1:30  working at Sidney

      Stop    Arrives      Driving margin                    Margin at the stop
      Cedar   day 1 17:00  0:45 to the limit between breaks  no notes on this lot
      Sidney  day 2 10:15  1:15 to the limit between breaks  dock opens in 2:45

      In all: 14:00 driving + 1:30 working + 2:45 waiting + 10:30 resting = 28:45

      Both plans are valid, and arrive at the same time.

      """

    expect run_command("trip").stdout.ends_with(new_plan)
  })
}

test "an impossible trip is refused in the same way if the driver would sleep in" with scenarios {
  with_tool(() => {
    route = [dock_json("Sidney", "8:01", "13:00-17:00", "1:30")]
    write_file("far", trip_json("09:45", route))
    write_file("sleepy", trip_json("09:45", route, more: sleep_in))
    refusal = run_command("far")
    expect refusal.exit_code == 1 and run_command("sleepy") == refusal
  })
}

// Cedar is 7:15 away, and the new plan sleeps there from 17:00 unless a note says that it's full.
fn run_with_notes(notes: Str) -> CommandResult {
  route = [
    lot_json("Prairie", "3:30"),
    lot_json("Cedar", "3:45"),
    lot_json("Platte", "1:30"),
    lot_json("Big Oak", "1:45"),
    dock_json("Sidney", "3:30", "06:00-10:00", "1:30"),
  ]

  write_file("trip", trip_json("09:45", route))
  write_file("notes", notes)
  run_command("trip notes")
}

fn refusal_with(message: Str) -> CommandResult {
  CommandResult { exit_code: 2, stderr: "sleep-en-route: {message}\n" }
}

test "a cell with a line break is refused, by the line on which its row begins" with scenarios {
  with_tool(() => {
    (notes, line) = each(
      (
        "lot,full,noted by,date,remark\nPlatte,19:00-04:00,Bo,Jan 4,tight\n"
          + "Big Oak,19:30-06:00,Ann,\",small\nCedar,16:00-05:00,\",\",\"\n",
        3,
      ),
      ("lot,full,noted by,remark\nBig Oak,19:30-06:00,\"\nCedar,16:00-05:00,\",tight\n", 2),
      ("lot,full,noted by\nBig Oak,19:30-06:00,\"\rCedar,16:00-05:00,\"\n", 2),
      ("lot,full,remark\nBig Oak,19:30-06:00,\"\nCedar,16:00-05:00,\"tight, dark\"\n", 2),
    )

    expect run_with_notes(notes) == refusal_with(
      "notes: the row that begins on line {line} has a line break inside quotes"
        + " (remove any ditto marks, and keep each note on one line)"
    )
  })
}

test "a ditto mark for the lot is refused" with scenarios {
  with_tool(() => {
    mark = each(`""""`, "\u{201d}", "-")
    expect run_with_notes("lot,full\nCedar,01:00-05:00\n{mark},16:00-18:00\n") == refusal_with(
      "notes: lot: must be the lot's name, written out in place of any ditto mark or dash, on line 3"
    )
  })
}

test "a period outside the full column is refused" with scenarios {
  with_tool(() => {
    (notes, line) = each(
      ("lot,full,by\nCedar,01:00-05:00,16:00-18:00\n", 2),
      ("lot,full,by Cedar,16:00-05:00,Ann\n", 1),
    )

    expect run_with_notes(notes) == refusal_with(
      "notes: line {line} has a period outside the full column"
        + " (give each period a line of its own, under a header that names lot and full)"
    )
  })
}

const use_24_hours = "looks like 12-hour times, but times are on the 24-hour clock"
  + " (write 8:00-17:00 for a day's hours, or 8:00-05:00 for hours that do run past midnight)"

test "hours on a 12-hour clock are refused, at a dock or in a note" with scenarios {
  with_tool(() => {
    hours = each("8:00-5:00", "Mon-Fri 10:00-6:30", "12:00-8:00")
    write_file("late", trip_json("16:45", [dock_json("Sidney", "2:00", hours, "1:00")]))
    expect run_command("late") == refusal_with("late: \"route[0].open[0]\": {use_24_hours}")
    expect run_with_notes("lot,full\nCedar,{hours}\n")
      == refusal_with("notes: full: {use_24_hours}, on line 2")
  })
}

test "other hours with one digit, and remarks with commas, quotes or hours, are read"
    with scenarios {
  with_tool(() => {
    route = [
      lot_json("Cedar", "7:15"),
      lot_json("Big Oak", "3:15"),
      dock_json("Sidney", "3:30", "6:00-10:00", "1:30"),
    ]

    write_file("trip", trip_json("09:45", route))
    write_file(
      "notes",
      "lot,full,remark\nCedar,18:00-5:00,\"tight, dark, loud\"\n"
        + "Big Oak,08:00-05:00,diner open 06:00-22:00\nElm,8:00-0:00,\"\"\"\"\n",
    )
    expect run_command("trip notes") == report("odd_notes_are_read")
  })
}

test "a delivery isn't put off when that gains no time and saves no stop" with scenarios {
  with_tool(() => {
    route = [
      lot_json("Cedar", "8:00"),
      dock_json("Mill", "4:00", "06:00-10:00", "1:00"),
      dock_json("Depot", "0:30", "13:00-17:00", "1:00"),
      dock_json("Sidney", "1:00", "06:00-18:00", "1:00"),
    ]

    write_file("trip", trip_json("08:00", route, more: each("", sleep_in)))
    expect run_command("trip") == report("tie_goes_to_old_plan")
  })
}
