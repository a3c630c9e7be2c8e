import ./samples { dock, lot, trip_at }

const sample = """
  \{"start": "Lot", "departs": "09:00",
   "limits": \{"driving": "11:00", "shift": "14:00", "driving_between_breaks": "8:00",
     "break_length": "0:30", "rest_length": "10:00"},
   "used": \{"shift": "3:00", "driving": "2:00", "driving_since_break": "1:00"},
   "route": [
     \{"type": "lot", "name": "Lot", "drive": "7:00"},
     \{"type": "dock", "name": "Dock", "drive": "0:20", "open": ["06:00-10:00", "13:00-15:00"],
       "work": "1:30", "max_wait": "0:45"}]}
  """

test "every field is read, and notes apply to the lots ahead but not to the start" {
  var notes = LotNotes()
  notes.add(lot_notes.parse("lot,full\nLot,18:00-05:00\n"))
  route = [lot("7:00", "18:00-05:00"), dock("0:20", "06:00-10:00 13:00-15:00", "1:30", 45)]
  expect parse(sample, notes)
    == trip_at("09:00", route, Duty { shift: 180, driving: 120, driving_since_break: 60 })
}

// The complaint about the sample with one part changed.
fn complaint(part: Str, changed: Str) -> Text {
  _ = parse(sample.replace(part, changed), LotNotes()) catch e { return "{e}" }
  "none"
}

test "a mistake is refused with where and why" {
  expect complaint(`"09:00"`, `"24:00"`) == `"departs": must be a time of day, from 00:00 to 23:59`
  expect complaint(`"7:00"`, `"7h"`)
    == `"route[0].drive": must be hours and minutes, from 0:00 to 9999:59`
  expect complaint(`"0:30"`, each(`"0:00"`, `"10:01"`))
    == `"limits": break_length must be from 0:01 to rest_length`
  expect complaint(`"2:00"`, each(`"0:59"`, `"3:01"`))
    == `"used": driving must be from driving_since_break to shift`
  expect complaint(`"06:00-10:00", "13:00-15:00"`, "")
    == `"route[1].open": needs at least one period`
  expect complaint(`}]}`, `}, {"type": "lot", "name": "Elm", "drive": "1:00"}]}`)
    == `"route": must end at a dock`
  expect complaint("max_wait", "max_wiat").contains("max_wiat")
}

test "a damaged file is read or refused, and never panics" (position: u16, new_byte: u8?) {
  var bytes = copy sample.bytes
  at = Int(position) % bytes.size
  if new_byte is some(byte) { bytes[at] = byte } else { bytes.truncate(at) }
  _ = parse(bytes, LotNotes()) catch _ { return }
}
