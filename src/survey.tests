import ./samples { codes, contact_of, grey_carbonate, id_of, knockan, recorded, remarks }

test "a contact needs two different units" {
  var survey = knockan()
  expect survey.add_contact(0, contact_of(survey, "T", "T")) fails SameUnit {}
  expect recorded(survey) == ["K1: T/L Cq/T", "K2: Od/Cq M/Od"]
}

test "a unit stays while a contact has it on either side" {
  var survey = knockan()
  expect survey.remove_unit(0) fails UnitInUse { code: "L", station: "K1" }
  expect survey.remove_unit(1) fails UnitInUse { code: "M", station: "K2" }
  survey.remove_unit(4)
  expect codes(survey) == ["L", "M", "T", "Cq", "Od"]
}

test "a unit can go once its last contact has, alone or with its station" {
  var survey = knockan()
  survey.remove_contact(1, 1)
  survey.remove_unit(1)
  survey.remove_station(0)
  survey.remove_unit(0)
  expect codes(survey) == ["T", "Cq", "Cf", "Od"] and recorded(survey) == ["K2: Od/Cq"]
}

test "contacts follow their units through edits to the column" {
  var survey = knockan()
  survey.swap_units(0, 5)
  survey.remove_unit(4)
  _ = survey.add_unit(0, Unit { code: "A" })
  survey.rename_unit(id_of(survey, "T"), Unit { code: "Ta" })
  expect recorded(survey) == ["K1: Ta/L Cq/Ta", "K2: Od/Cq M/Od"]
}

test "a station and a contact can be corrected" {
  var survey = knockan()
  survey.amend_station(1, "K2a", Position { latitude: 58, longitude: -5 })
  survey.flip_contact(1, 0)
  expect recorded(survey) == ["K1: T/L Cq/T", "K2a: Cq/Od M/Od"]
  expect survey.stations[1].position == Position { latitude: 58, longitude: -5 }
}

test "a kind and a note stay with their contact through flips, removals and edits to the column" {
  var survey = knockan()
  survey.classify_contact(1, 1, :fault, "Moine Thrust")
  expect remarks(survey, 1) == [(:unclassified, ""), (:fault, "Moine Thrust")]
  expect remarks(survey, 0) == remarks(knockan(), 0)

  survey.flip_contact(1, 1)
  survey.swap_units(1, 5)
  survey.remove_contact(1, 0)
  survey.remove_station(0)
  survey.add_contact(0, contact_of(survey, "Od", "M"))
  expect recorded(survey) == ["K2: Od/M Od/M"]
  expect remarks(survey, 0) == [(:fault, "Moine Thrust"), (:unclassified, "")]
}

test "a merged unit's contacts name the kept one, and keep their sides, places, kinds and notes" {
  var survey = grey_carbonate()
  survey.merge_unit(1, id_of(survey, "Od"))
  expect codes(survey) == ["M", "Cq", "Od", "Q", "Qa"]
  expect recorded(survey) == ["A: M/Od M/Od", "B: Od/Cq Q/Od", "C: Cq/Od"]
  for at in 0..3 { expect remarks(survey, at) == remarks(grey_carbonate(), at) }
}

test "two units meet at the first station that has a contact between them, either way up" {
  survey = grey_carbonate()
  for (a, b, station) in [("X", "Cq", "B"), ("Cq", "X", "B"), ("X", "Q", "B"), ("M", "X", "A")] {
    expect survey.where_units_meet(id_of(survey, a), id_of(survey, b))?.name == station
  }

  // Both are at station A, but in different contacts.
  expect survey.where_units_meet(id_of(survey, "X"), id_of(survey, "Od")) is none
}
