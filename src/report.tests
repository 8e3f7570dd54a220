import ./samples { contact_of, id_of, knockan, legend }

test "inversions are listed under their stations, in the order they were recorded" {
  var survey = knockan()
  survey.add_contact(1, contact_of(survey, "L", "T"))
  survey.add_contact(0, contact_of(survey, "Cq", "Cf"))
  survey.rename_unit(id_of(survey, "Cf"), Unit { code: "Cf" })

  candidates = inversions.candidates(survey)
  expect summary(candidates) == "3 inversions at 2 stations"
  expect lines(survey, candidates).map(line => line.text) == [
    "Station K1 at 58.0335, -5.0712",
    "  Cq (Basal Quartzite) over younger Cf",
    "Station K2 at 58.0341, -5.0689",
    "  M (Moine Schist) over younger Od (Durness Limestone)",
    "  L (Lewisian Gneiss) over younger T (Torridon Sandstone)",
  ]
}

expect summary(inversions.candidates(legend())) == "No inversions"
