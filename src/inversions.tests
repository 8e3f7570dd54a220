import ./column { Unit }
import ./position { Position }
import ./samples { codes, contact_of, id_of, knockan, legend, recorded }

// Returns a line for each candidate, such as "K2: M/Od".
fn listed(survey: Survey) -> List<Text> {
  candidates(survey).map(candidate => {
    station = survey.stations[candidate.station]
    var line = "{station.name}:"
    for row in candidate.rows {
      contact = station.contacts[row]
      line.add(" {survey.column.unit(contact.upper).code}/{survey.column.unit(contact.lower).code}")
    }

    line
  })
}

test "only older on younger is listed, and a gap in the column is no inversion" {
  expect listed(knockan()) == ["K2: M/Od"]
  expect listed(legend()).is_empty() and listed(Survey.new()).is_empty()
}

test "reordering the column clears some inversions and makes others" {
  var survey = knockan()
  survey.swap_units(1, 5)
  expect listed(survey) == ["K2: Od/Cq"]
  survey.swap_units(0, 2)
  expect listed(survey) == ["K1: T/L", "K2: Od/Cq"]
  expect recorded(survey) == recorded(knockan())
}

test "a fault, an intrusion or overturning explains an inversion, and no kind makes or hides one" {
  survey = knockan()
  statuses = Kind.all.map(
    kind => (
      status(survey.column, Contact { ..contact_of(survey, "M", "Od"), kind }),
      status(survey.column, Contact { ..contact_of(survey, "Od", "M"), kind }),
    )
  )

  expect statuses.map(pair => pair.0) == [:open, :open, :explained, :explained, :explained]
  expect statuses.all(pair => pair.1 is :normal)
}

// The model knows units by their codes, and has no ids. Steps pick from a few, so they often meet.
type Pick = Int where 0 <= it < 6

type Step =
  | add_unit(Pick, Pick)
  | rename_unit(Pick, Pick)
  | swap_units(Pick, Pick)
  | remove_unit(Pick)
  | add_contact(Pick, Pick, Pick)
  | flip_contact(Pick, Pick)
  | remove_contact(Pick, Pick)

data Model { codes: List<Text>, stations: List<List<(Text, Text)>> }

const codes_to_try: List<Text> = ["L", "M", "T", "X", "Y", "Z"]

fn Model.recorded(self) -> List<Text> {
  List.filled_by(@stations.size, at => {
    "S{at}:" + @stations[at].map(((upper, lower)) => " {upper}/{lower}").join("")
  })
}

// Walks up the column from its oldest unit, to see which of the two it meets first.
fn Model.is_inverted(self, upper: Str, lower: Str) -> Bool {
  @codes.first_where(code => code == upper or code == lower) is some(older) and older == upper
}

fn Model.listed(self) -> List<Text> {
  stations = @stations.map(pairs => pairs.filter(((upper, lower)) => @is_inverted(upper, lower)))
  Model { codes: @codes, stations }.recorded().filter(line => line.contains("/"))
}

fn take_step(edit survey: Survey, edit model: Model, step: Step) {
  units = model.codes.size
  match step {
    :add_unit(place, pick) => {
      code = codes_to_try[pick]
      if model.codes.has(code) {
        expect survey.add_unit(min(place, units), Unit { code }) fails _
      } else {
        _ = survey.add_unit(min(place, units), Unit { code })
        model.codes.insert(min(place, units), code)
      }
    }
    :rename_unit(place, pick) if place < units and not model.codes.has(codes_to_try[pick]) => {
      was = replace(edit model.codes[place], codes_to_try[pick])
      survey.rename_unit(id_of(survey, was), Unit { code: codes_to_try[pick] })
      for edit pairs in model.stations {
        for edit pair in pairs {
          if pair.0 == was { pair.0 = codes_to_try[pick] }
          if pair.1 == was { pair.1 = codes_to_try[pick] }
        }
      }
    }
    :swap_units(a, b) if a < units and b < units => {
      survey.swap_units(a, b)
      model.codes.swap(a, b)
    }
    :remove_unit(place) if place < units => {
      code = model.codes[place]
      if model.stations.any(pairs => pairs.any(pair => pair.0 == code or pair.1 == code)) {
        expect survey.remove_unit(place) fails _
      } else {
        survey.remove_unit(place)
        model.codes.remove(place)
      }
    }
    :add_contact(station, a, b) if a < units and b < units => {
      contact = contact_of(survey, model.codes[a], model.codes[b])
      if a == b {
        expect survey.add_contact(station % 3, contact) fails _
      } else {
        survey.add_contact(station % 3, contact)
        model.stations[station % 3].push((model.codes[a], model.codes[b]))
      }
    }
    :flip_contact(station, row) if row < model.stations[station % 3].size => {
      survey.flip_contact(station % 3, row)
      edit pair = model.stations[station % 3][row]
      pair = (pair.1, pair.0)
    }
    :remove_contact(station, row) if row < model.stations[station % 3].size => {
      survey.remove_contact(station % 3, row)
      model.stations[station % 3].remove(row)
    }
    else => {}  // The step names a row that isn't there, or a new code that's taken.
  }
}

test "the survey and its inversions agree with a model after every edit" (steps: List<Step>) {
  var survey = legend(), model = Model { codes: codes(survey), stations: [[], [], []] }
  for at in 0..3 {
    survey.add_station("S{at}", Position { latitude: 0, longitude: 0 })
  }

  for step in steps {
    take_step(edit survey, edit model, step)
    expect codes(survey) == model.codes and recorded(survey) == model.recorded()
    expect listed(survey) == model.listed()
  }
}
