import ./notes_file
import ./samples { dock, lot, trip_at, weekly_limits }

const sample = """
  \{"start": "Lot", "departs": "09:00",
   "limits": \{"driving": "11:00", "shift": "14:00", "driving_between_breaks": "8:00",
     "break_length": "0:30", "rest_length": "10:00"},
   "used": \{"shift": "3:00", "driving": "2:00", "driving_since_break": "1:00"},
   "route": [
     \{"type": "lot", "name": "Lot", "drive": "7:00"},
     \{"type": "dock", "name": "Dock", "drive": "0:20", "open": ["06:00-10:00", "13:00-15:00"],
       "work": "1:30", "max_wait": "0:45"}]}
  """

test "every field is read, and notes apply to the lots ahead but not to the start" {
  var notes = LotNotes()
  notes.add(notes_file.parse("lot,full\nLot,18:00-05:00\n"))
  route = [lot("7:00", "18:00-05:00"), dock("0:20", "06:00-10:00 13:00-15:00", "1:30", 45)]
  expect parse(sample, notes)
    == trip_at("09:00", route, Duty { shift: 180, driving: 120, driving_since_break: 60 })
}

test "a note keeps its days only if the trip has one" {
  var notes = LotNotes()
  notes.add(notes_file.parse("lot,full\nLot,Sun-Thu 18:00-05:00\n"))
  expect parse(sample, notes).route[1] == lot("7:00", "18:00-05:00")
  expect parse(sample.replace("09:00", "Mon 09:00"), notes).route[1]
    == lot("7:00", "Sun-Thu_18:00-05:00")
}

// The complaint about the sample with one part changed.
fn complaint(part: Str, changed: Str) -> Text {
  _ = parse(sample.replace(part, changed), LotNotes()) catch e { return "{e}" }
  "none"
}

test "a mistake is refused with where and why" {
  expect complaint(`"09:00"`, `"24:00"`)
    == `"departs": must be a time of day, from 00:00 to 23:59, after any day, such as Fri`
  expect complaint(`"7:00"`, `"7h"`)
    == `"route[0].drive": must be hours and minutes, from 0:00 to 9999:59`
  expect complaint(`"0:30"`, each(`"0:00"`, `"10:01"`))
    == `"limits": break_length must be from 0:01 to rest_length`
  expect complaint(`"2:00"`, each(`"0:59"`, `"3:01"`))
    == `"used": driving must be from driving_since_break to shift`
  expect complaint(`"06:00-10:00", "13:00-15:00"`, "")
    == `"route[1].open": needs at least one period`
  expect complaint(`}]}`, `}, {"type": "lot", "name": "Elm", "drive": "1:00"}]}`)
    == `"route": must end at a dock`
  expect complaint("max_wait", "max_wiat").contains("max_wiat")
}

const weekly_limit = `, "weekly": "70:00", "restart_length": "34:00"`
const used_today = `"shift": "3:00", "driving": "2:00", "driving_since_break": "1:00"`

// The sample with these after its limits, and with this in `used`.
fn with_week(more_limits: Str, used: Str?) -> Text {
  sample
    .replace(`"10:00"}`, "\"10:00\"{more_limits}}")
    .replace("\"used\": \{{used_today}},", used.map(fields => "\"used\": \{{fields}},") else "")
}

test "the week that's used is given beside the day's hours, alone, or not at all" {
  (used, duty) = each<(Text?, Duty)>(
    (
      used_today + `, "weekly": "2:00"`,
      Duty { shift: 180, driving: 120, driving_since_break: 60, weekly: 120 },
    ),
    (`"weekly": "80:00"`, Duty { weekly: 4800 }),
    (none, Duty {}),
  )

  trip = parse(with_week(weekly_limit, used), LotNotes())
  expect (trip.limits, trip.duty) == (weekly_limits, duty)
}

test "a mistake in the weekly limit, or in what's used of it, is refused" {
  both = `"limits": give both weekly and restart_length, or neither`
  (more_limits, used, message) = each(
    (`, "weekly": "70:00"`, `"weekly": "1:00"`, both),
    (`, "restart_length": "34:00"`, used_today, both),
    (
      `, "weekly": "70:00", "restart_length": "9:59"`,
      `"weekly": "1:00"`,
      `"limits": restart_length must be at least rest_length`,
    ),
    (weekly_limit, used_today, `"used.weekly": is needed`),
    (weekly_limit, "", `"used.weekly": is needed`),
    (weekly_limit, used_today + `, "weekly": "1:59"`, `"used": weekly must be at least driving`),
    (weekly_limit, `"weekly": "9:00", "shift": "3:00"`, `"used.driving": is needed`),
    ("", `"weekly": "9:00"`, "used.weekly needs limits.weekly"),
    ("", used_today + `, "weekly": "9:00"`, "used.weekly needs limits.weekly"),
    ("", "", `"used.shift": is needed`),
  )

  expect complaint(sample, with_week(more_limits, used)) == message
}

test "a damaged file is read or refused, and never panics" (position: u16, new_byte: u8?) {
  var bytes = copy sample.bytes
  at = Int(position) % bytes.size
  if new_byte is some(byte) { bytes[at] = byte } else { bytes.truncate(at) }
  _ = parse(bytes, LotNotes()) catch _ { return }
}

// What a dock's hours and then a note's are read as when they're written so, or the complaint.
fn read_everywhere(written: Str) -> List<Text> {
  [dock_hours(written) catch e { "{e}" }, noted_hours(written) catch e { "{e}" }]
}

fn dock_hours(written: Str) -> Text {
  trip = parse(sample.replace("09:00", "Mon 09:00").replace("13:00-15:00", written), LotNotes())
  :dock(dock) = trip.route[2].site else panic("the sample ends at a dock")
  "{dock.open[1]}"
}

fn noted_hours(written: Str) -> Text { "{notes_file.parse("lot,full\nLot,{written}\n")[0].full}" }

fn clock(minutes: Int, hour_digits: Int) -> Text {
  "{(minutes / 60).zero_pad(hour_digits)}:{(minutes % 60).zero_pad(2)}"
}

test "a period means what it says on the 24-hour clock, unless it may be a day's 12-hour times" {
  set_time_limit(120s)
  (start_digits, end_digits) = (each(1, 2), each(1, 2))
  days = each("", "Mon-Fri ")
  times = List.filled_by(24, hour => hour * 60).flat_map(time => [time, time + 1, time + 59])
  for start in times {
    for end in times.filter(time => time != start) {
      written = "{days}{clock(start, start_digits)}-{clock(end, end_digits)}"
      [at_dock, in_note] = read_everywhere(written) else panic("there are two")
      if start < 13 * 60 and 0 < end < min(start, 10 * 60) and end_digits == 1 {
        expect at_dock.starts_with(`"route[1].open[1]": `) and at_dock.contains("24-hour")
        expect in_note.ends_with("on line 2") and in_note.contains("24-hour")
      } else {
        meant = "{days}{clock(start, 2)}-{clock(if end == 0 { 24 * 60 } else { end }, 2)}"
        expect (at_dock, in_note) == (meant, meant)
      }
    }
  }
}
