import ./notes_file { parse }

fn hours(notes: LotNotes, lot: Str) -> Text {
  notes.full_hours(lot).map(period => "{period}").join(" ")
}

test "notes on one lot are pooled, however its name is typed" {
  var notes = LotNotes()
  notes.add(parse("lot,full\nBig Oak,18:00-05:00\nElm,20:00-04:00\n"))
  notes.add(parse("by,full,lot\nAnn, 17:00-23:00 , big  OAK\nBo,18:00-05:00,Big Oak\n"))
  expect hours(notes, "BIG OAK") == "18:00-05:00 17:00-23:00"
  expect hours(notes, "Pine") == ""
}

test "a name matches across any spacing, and characters that can't be seen" {
  name = each("BigOak", "Big\tOak", "Big\u{a0}Oak", "Big \u{200b}Oak", "\u{feff}Big Oak")
  var typed_oddly = LotNotes(), typed_plainly = LotNotes()
  typed_oddly.add(parse("lot,full\n{name},18:00-05:00\n"))
  typed_plainly.add(parse("lot,full\nBig Oak,18:00-05:00\n"))
  expect hours(typed_oddly, "Big Oak") == "18:00-05:00"
  expect hours(typed_plainly, name) == "18:00-05:00"
  expect hours(typed_oddly, each("Big Oak 2", "Big Oaks", "Oak")) == ""
}
