import ./samples { codes, id_of, knockan, legend, recorded, remarks }

const by_hand: Text = `{"column": [{"code": "L", "name": "Lewisian Gneiss"}, {"code": "T"}],`
  + ` "stations": [{"name": "K1", "latitude": 58.0335, "longitude": -5,`
  + ` "contacts": [{"upper": "T", "lower": "L"}]}]}`

fn refusal(text: Str) -> Text {
  _ = decode(text) catch e { return e.reason }
  "accepted"
}

test "a file that was written by hand is read" {
  survey = decode(by_hand)
  expect codes(survey) == ["L", "T"] and recorded(survey) == ["K1: T/L"]
  expect survey.stations[0].position == Position { latitude: 58.0335, longitude: -5 }
  expect codes(decode(`{"column": [{"code": "L"}]}`)) == ["L"]
}

test "an edited survey reads back as it was" (name: StationName, position: Position, title: Text) {
  var survey = knockan()
  survey.remove_unit(4)
  survey.swap_units(0, 3)
  survey.rename_unit(id_of(survey, "Cq"), Unit { code: "Ꞓq", name: title })
  survey.amend_station(0, name, position)

  loaded = decode(encode(survey))
  expect codes(loaded) == ["Ꞓq", "M", "T", "L", "Od"] and recorded(loaded) == recorded(survey)
  expect loaded.column.unit(id_of(loaded, "Ꞓq")).name == title
  expect loaded.stations[0].position == position
}

// A contact's units are drawn as two places in the column.
data DrawnStation { name: StationName, position: Position, contacts: List<(u8, u8, Kind, Text)> }

fn survey_of(units: [(Text, Text, u8)], stations: [DrawnStation]) -> Survey {
  var survey = legend()
  for (typed, name, place) in units {
    code = read_code(typed) else continue
    if survey.column.find(code) is not none { continue }
    _ = survey.add_unit(Int(place) % (survey.column.order.size + 1), Unit { code, name })
  }

  order = copy survey.column.order
  for at, station in stations {
    survey.add_station(station.name, station.position)
    for (a, b, kind, note) in station.contacts {
      (upper, lower) = (order[Int(a) % order.size], order[Int(b) % order.size])
      if upper != lower { survey.add_contact(at, Contact { upper, lower, kind, note }) }
    }
  }

  survey
}

fn unit_names(survey: Survey) -> List<Text> {
  survey.column.order.map(id => survey.column.unit(id).name)
}

test "any survey reads back as it was" (
  units: List<(Text, Text, u8)>,
  stations: List<DrawnStation>,
) {
  survey = survey_of(units, stations)
  loaded = decode(encode(survey))
  expect codes(loaded) == codes(survey) and unit_names(loaded) == unit_names(survey)
  expect recorded(loaded) == recorded(survey)
  expect loaded.stations.map(station => station.position) == stations.map(drawn => drawn.position)
  for at in 0..stations.size { expect remarks(loaded, at) == remarks(survey, at) }
}

test "a file that breaks a rule is refused, with the reason" {
  expect refusal(by_hand.replace(`"code": "T"`, `"code": "L"`)) == "two units have the code L"
  expect refusal(by_hand.replace(`"lower": "L"`, `"lower": "X"`))
    == "station K1 names X, which isn't in the column"
  expect refusal(by_hand.replace(`"lower": "L"`, `"lower": "T"`))
    == "station K1 has T on top of itself"
  expect refusal(by_hand.replace("58.0335", "98.0335")).contains("stations[0].latitude")
  expect refusal(by_hand.replace(`"K1"`, `" "`)).contains("can't be blank")
  expect refusal(by_hand.replace(`"contacts"`, `"contact"`)).contains("isn't known to this version")
  expect decode(each("", "\{}", "[]", "shopping list")) fails Invalid { .. }
}

test "a file whose codes look alike is refused" {
  expect refusal(`{"column": [{"code": "A"}, {"code": "A "}]}`) == "two units have the code A"
  expect refusal(`{"column": [{"code": "\u00e9"}, {"code": "e\u0301"}]}`)
    == "two units have the code \u{e9}"
  expect refusal(by_hand.replace(`"code": "T"`, each(`"code": " "`, `"code": "\u00ad"`)))
    == "unit 2 has a blank code"
  expect refusal(by_hand.replace(`"lower": "L"`, `"lower": ""`)) == "station K1 names a blank code"
  expect refusal(by_hand.replace(`"lower": "L"`, `"lower": "T "`))
    == "station K1 has T on top of itself"
}

test "a file may spell a code in any way that looks the same" {
  spellings = [`"\u00e9"`, `"e\u0301"`, `" \u00e9\u200b"`]
  text = by_hand.replace(`"code": "L"`, `"code": ` + spellings[each(0..3)])
  survey = decode(text.replace(`"L"`, spellings[each(0..3)]))
  expect codes(survey) == ["\u{e9}", "T"] and recorded(survey) == ["K1: T/\u{e9}"]
}

test "a damaged file is refused, or else can be saved again" (position: u16, new_byte: u8?) {
  var bytes = copy by_hand.bytes
  index = Int(position) % bytes.size
  if new_byte is some(byte) { bytes[index] = byte } else { bytes.truncate(index) }
  survey = decode(bytes) catch _ { return }
  expect recorded(decode(encode(survey))) == recorded(survey)
}

// Returns the survey that was written by hand, with more fields in its contact.
fn with_fields(fields: Str) -> Text { by_hand.replace(`"lower": "L"`, `"lower": "L", ` + fields) }

fn saved_contact(survey: Survey) -> Text {
  json.parse(encode(survey)).at("stations").item(0).at("contacts").item(0).json()
}

test "a kind and a note are saved, and each is left out while there's none" {
  var survey = decode(with_fields(`"kind": "unclassified", "note": ""`))
  expect saved_contact(survey) == `{"upper":"T","lower":"L"}`
  survey.classify_contact(0, 0, :fault, "")
  expect saved_contact(survey) == `{"upper":"T","lower":"L","kind":"fault"}`
  survey.classify_contact(0, 0, :unclassified, "wet")
  expect saved_contact(survey) == `{"upper":"T","lower":"L","note":"wet"}`
}

test "a file's kind is one of five words, and its note is read as it's written" {
  word = each("unclassified", "depositional", "fault", "intrusive", "overturned")
  survey = decode(with_fields(`"note": " a\nb ", "kind": "` + word + `"`))
  expect remarks(survey, 0).map(((kind, note)) => "{kind.name}:{note}") == ["{word}: a\nb "]
}

test "any other kind is refused, and so is a note that isn't text" {
  kind = each(`"thrust"`, `"Fault"`, `"fault "`, `"f"`, `""`, "null", "2", `{"fault": []}`)
  expect refusal(with_fields(`"kind": ` + kind)).contains("stations[0].contacts[0].kind")
  expect refusal(with_fields(`"note": ` + each("null", "2"))).contains("contacts[0].note")
}
