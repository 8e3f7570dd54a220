import system { FakeDisk }
import ./samples { knockan, legend }
import ./survey_json { encode }

with Fs, Disk, FileInfo, FileControl = FakeDisk.new()

fn new_spare() -> Spare { Spare("spares", "survey.json") }

// What each spare holds. A save that's cut short may also leave a hidden file.
fn contents() -> List<Text> {
  if not io.exists("spares") { return [] }
  names = io.list_names("spares").filter(name => not name.starts_with("."))
  names.map(name => io.read_text("spares/{name}")).sorted()
}

test "a run has one spare, which is named after the survey and has its latest state" {
  var spare = new_spare()
  spare.remove()
  expect not io.exists("spares") and not spare.is_intact()

  path = spare.save(legend()).display()
  expect path.starts_with("spares/survey.json")
  expect spare.save(knockan()).display() == path and contents() == [encode(knockan())]
  expect spare.is_intact()

  spare.remove()
  expect contents().is_empty()
}

test "a missing home folder isn't made" {
  var spare = Spare("home/spares", "survey.json")
  expect spare.save(legend()) fails io.Error { reason: :missing, .. }
  expect not io.exists("home")
}

test "a save that fails at any point leaves no second spare, and none after a removal" {
  var spare = new_spare()
  if each(false, true) { _ = spare.save(Survey.new()) }
  Fs.failing_changes = [each(0..12)]
  _ = spare.save(legend()) catch _ {}
  Fs.failing_changes = []
  if each(false, true) {
    _ = spare.save(knockan())
    expect contents() == [encode(knockan())]
  }

  spare.remove()
  expect contents().is_empty()
}

test "a spare that's removed is made again" {
  var spare = new_spare()
  _ = spare.save(legend())
  io.remove_tree("spares")
  expect not spare.is_intact()
  _ = spare.save(legend())
  expect contents() == [encode(legend())]
}

test "a spare that something else has changed is left alone" {
  var spare = new_spare()
  io.save(spare.save(legend()), "mine")
  expect not spare.is_intact()
  if each(false, true) {
    expect io.read_text(spare.save(knockan())) == encode(knockan())
  }

  spare.remove()
  expect contents() == ["mine"]
}

test "two runs that draw the same name keep apart, even with the same survey" {
  var first = new_spare(), second = new_spare()
  Random.below.answer_next(7)
  path = first.save(legend())
  Random.below.answer_next(7)
  expect second.save(legend()).display() != path.display()
  second.remove()
  expect contents() == [encode(legend())] and io.exists(path)
}

test "only files that are named as this survey's spares are listed, in the order of their changes" {
  for seconds, tag in ["ffffff", "000000", "40feaa"] {
    path: Path = "spares/survey.json.{tag}.json"
    io.make_folders("spares")
    io.save(path, "")
    file_details.set_times(path, FileTime.from_seconds(seconds), FileTime.from_seconds(9 - seconds))
  }

  for name in [
    "survey.json",
    "survey.json.json",
    "survey.json.40fea.json",
    "survey.json.40feaa0.json",
    "survey.json.backup.json",
    "survey.json.40feaa.json.bak",
    "survey.json-40feaa.json",
    ".survey.json.40feaa.json",
    "survey.json.111111.json/inside",
  ] {
    Fs.files["spares/{name}"] = []
  }

  expect new_spare().list_all()
    == ["survey.json.ffffff.json", "survey.json.000000.json", "survey.json.40feaa.json"]
}

test "a file that can't be looked up hides no spare" {
  for name in ["other", "survey.json.000000.json", "survey.json.ffffff.json"] {
    Fs.files["spares/{name}"] = []
  }

  Fs.denied = ["spares/other", "spares/survey.json.ffffff.json"]
  expect new_spare().list_all() == ["survey.json.ffffff.json", "survey.json.000000.json"]
}
