import system { FakeDisk }
import ./samples { knockan, legend, recorded }

with Fs, Disk, FileInfo, FileControl = FakeDisk.new()

test "a save that fails at any point isn't taken for someone else's change" {
  var file = SurveyFile.open("survey.json")
  file.save(legend())
  Fs.failing_changes = [each(0..12)]
  file.save(Survey.new()) catch _ {}
  Fs.failing_changes = []
  file.save(knockan())
  expect recorded(survey_json.decode(io.read("survey.json"))) == recorded(knockan())
}

test "a file that someone else has put back as it was is left alone" {
  io.save("survey.json", survey_json.encode(legend()))
  var file = SurveyFile.open("survey.json")
  file.save(knockan())
  io.save("survey.json", survey_json.encode(legend()))
  expect file.save(Survey.new()) fails ChangedElsewhere {}
  expect io.read_text("survey.json") == survey_json.encode(legend())
}

test "a file that appears is left alone, and one that disappears is made again" {
  var file = SurveyFile.open("survey.json")
  io.save("survey.json", "mine")
  expect file.save(legend()) fails ChangedElsewhere {}
  expect io.read("survey.json") == "mine".bytes

  io.remove("survey.json")
  file.save(legend())
  expect io.read_text("survey.json") == survey_json.encode(legend())
}
