// Short ways to write the command's input files in a test.

// The cells go in just as they're given, and the last row has no ending.
pub fn csv_text(rows: [List<Text>], ending: Str = "\n") -> Text {
  rows.map(cells => cells.join(",")).join(ending)
}

// A cell as a spreadsheet would quote it.
pub fn quoted(cell: Str) -> Text { "\"{cell.replace(`"`, `""`)}\"" }

pub fn lot_json(name: Str, drive: Str) -> Text {
  "\{\"type\": \"lot\", \"name\": \"{name}\", \"drive\": \"{drive}\"}"
}

// Commas part the periods in `open`.
pub fn dock_json(name: Str, drive: Str, open: Str, work: Str, max_wait: Str? = none) -> Text {
  periods = open.replace(", ", `", "`)
  longest_wait = max_wait.map(length => ", \"max_wait\": \"{length}\"") else ""
  """
    \{"type": "dock", "name": "{name}", "drive": "{drive}",
      "open": ["{periods}"], "work": "{work}"{longest_wait}}
    """
}

// A trip from Yard, with the usual limits. `used` and `sleep_in` are given as JSON.
pub fn trip_json(
  departs: Str,
  route: [Text],
  shift: Str = "14:00",
  between_breaks: Str = "8:00",
  weekly: Str? = none,
  used: Str? = none,
  sleep_in: Str? = none,
) -> Text {
  weekly_limit =
    weekly.map(hours => ", \"weekly\": \"{hours}\", \"restart_length\": \"34:00\"") else ""
  used_field = used.map(value => ", \"used\": {value}") else ""
  sleep_in_field = sleep_in.map(value => ", \"sleep_in\": {value}") else ""
  """
    \{"start": "Yard", "departs": "{departs}",
      "limits": \{"driving": "11:00", "shift": "{shift}", "break_length": "0:30",
        "driving_between_breaks": "{between_breaks}", "rest_length": "10:00"{weekly_limit}},
      "route": [{route.join(", ")}]{used_field}{sleep_in_field}}
    """
}

// The old planner takes a break at Cedar and sleeps at Big Oak. Sleeping at Cedar saves the break.
pub fn cedar_and_big_oak() -> List<Text> {
  [lot_json("Cedar", "7:15"), lot_json("Big Oak", "3:15")]
}

// 14 hours of driving by way of those two lots, which takes one full rest.
pub fn overnight_route(open: Str) -> List<Text> {
  cedar_and_big_oak() + [dock_json("Sidney", "3:30", open, "1:30")]
}

// 10 hours of driving, which takes only a break. The old planner has it at Big Oak.
pub fn same_day_route(open: Str) -> List<Text> {
  [
    lot_json("Cedar", "5:00"),
    lot_json("Big Oak", "3:00"),
    dock_json("Sidney", "2:00", open, "1:00"),
  ]
}

// The old planner serves Mill before it sleeps. Sleeping at Ash saves a break, but puts Mill off.
pub fn mill_and_store() -> List<Text> {
  [
    lot_json("Ash", "7:00"),
    dock_json("Mill", "1:00", "00:00-24:00", "1:00"),
    lot_json("Birch", "2:00"),
    dock_json("Store", "3:00", "06:00-12:00", "1:00"),
  ]
}
