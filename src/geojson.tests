import ./column { Unit }
import ./position { Position }
import ./samples { assynt_classified, id_of, legend }
import ./survey { StationName }

// Returns the JSON of one part of each feature, such as its geometry.
fn parts(survey: Survey, name: Str) -> List<Text> {
  json.parse(encode(survey)).at("features").list(f: feature => feature.at(name).json())
}

fn property(survey: Survey, name: Str) -> List<Text?> {
  json.parse(encode(survey))
    .at("features")
    .list(f: feature => feature.at("properties").at(name).opt_text())
}

test "there's a point for each contact, and for each station that has none" {
  survey = assynt_classified()
  expect property(survey, "station") == ["A", "B", "B", "B", "C", "C", "D"]
  expect property(survey, "status")
    == ["explained", "explained", "normal", "open", "open", "open", none]
  expect property(survey, "kind")[2] == "unclassified" and property(survey, "note")[2] == ""

  expect json.parse(encode(survey)).at("features").item(0).json()
    == `{"type":"Feature","geometry":{"type":"Point","coordinates":[-5.1,58.1]},"properties":`
      + `{"station":"A","upper":"M","upper_name":"Moine Schist","lower":"Od",`
      + `"lower_name":"Durness Limestone","kind":"fault","note":"Moine Thrust",`
      + `"status":"explained"}}`
  expect parts(survey, "geometry")[6] == `{"type":"Point","coordinates":[118.000001,-33.123456]}`
  expect parts(survey, "properties")[6]
    == `{"station":"D","upper":null,"upper_name":null,"lower":null,"lower_name":null,`
      + `"kind":null,"note":null,"status":null}`
}

test "a survey with no stations has an empty list of features" {
  expect json.parse(encode(legend())).json() == `{"type":"FeatureCollection","features":[]}`
}

test "a note comes back as it is, and a missing name is empty text" {
  note = each(`2" gouge \ grès`, "two\nlines", "\x1b[2J", `[{,"a": 1}]`)
  var survey = assynt_classified()
  survey.classify_contact(0, 0, :fault, note)
  survey.rename_unit(id_of(survey, "M"), Unit { code: "M" })
  expect property(survey, "note")[0] == note and property(survey, "upper_name")[0] == ""
}

test "any position comes back exactly, longitude first" (name: StationName, position: Position) {
  for place in [
    position,
    Position { latitude: 0, longitude: -180 },
    Position { latitude: 90, longitude: -0.000001 },
  ] {
    var survey = legend()
    survey.add_station(name, place)
    point = json.parse(parts(survey, "geometry")[0])
    expect point.at("coordinates").decode<(Degrees, Degrees)>() == (place.longitude, place.latitude)
    expect property(survey, "station") == [Text(name)]
  }
}
