import ./samples { assynt, assynt_classified, contact_of, id_of, knockan, legend }

test "inversions are listed under their stations, in the order they were recorded" {
  var survey = knockan()
  survey.add_contact(1, contact_of(survey, "L", "T"))
  survey.add_contact(0, contact_of(survey, "Cq", "Cf"))
  survey.rename_unit(id_of(survey, "Cf"), Unit { code: "Cf" })

  candidates = inversions.candidates(survey)
  expect summary(candidates) == "3 inversions at 2 stations"
  expect lines(survey, candidates).map(line => text(survey, line)) == [
    "Station K1 at 58.0335, -5.0712",
    "  Cq (Basal Quartzite) over younger Cf",
    "Station K2 at 58.0341, -5.0689",
    "  M (Moine Schist) over younger Od (Durness Limestone)",
    "  L (Lewisian Gneiss) over younger T (Torridon Sandstone)",
  ]
}

expect summary(inversions.candidates(legend())) == "No inversions"

fn summed_up(survey: Survey) -> Text { summary(inversions.candidates(survey)) }

fn listed(survey: Survey) -> List<Text> {
  lines(survey, inversions.candidates(survey)).map(line => text(survey, line))
}

test "the summary says how many are open only if an inversion is explained" {
  var survey = assynt()
  survey.classify_contact(1, 1, :fault, "")
  survey.classify_contact(1, 2, :depositional, "")
  expect summed_up(survey) == "5 inversions at 3 stations"
  expect summed_up(assynt_classified()) == "3 open of 5 inversions at 3 stations"
}

test "if every inversion is explained, the list begins with the line that says so" {
  var survey = knockan()
  survey.classify_contact(1, 1, :overturned, "")
  expect summed_up(survey) == "0 open of 1 inversion at 1 station"
  expect listed(survey) == [
    "Explained stations",
    "Station K2 at 58.0341, -5.0689",
    "  M (Moine Schist) over younger Od (Durness Limestone) [explained: overturned]",
  ]
}

test "an unclassified inversion has its note, and no kind" {
  var survey = knockan()
  survey.classify_contact(1, 1, :unclassified, "poor exposure")
  expect listed(survey)[1..]
    == ["  M (Moine Schist) over younger Od (Durness Limestone); note: poor exposure"]
}
