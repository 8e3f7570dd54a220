// Keeps a survey in its file, and never writes over a change that someone else made there.
import io
import ./survey { Survey }
import ./survey_json

pub type SurveyFile {
  path: Path,
  // What the file held when it was last read or saved, or none if it was missing.
  last_seen: List<u8>?,
  // A save that fails may still have replaced the file, so it holds either this or `last_seen`.
  unconfirmed: List<u8>? = none,
}

pub data ChangedElsewhere {}

ChangedElsewhere is Shown {
  fn text(self) -> LogLine { "another program has changed the file" }
}

pub fn SurveyFile.open(take path: Path) -> SurveyFile {
  last_seen = some(io.read(path)) catch io.Error { reason: :missing, .. } { none }
  SurveyFile { path, last_seen }
}

// Returns the survey that the file was last known to hold, or none if there was no file.
pub fn SurveyFile.survey(self) -> Survey? { survey_json.decode(try @last_seen) }

pub fn SurveyFile.save(edit self, survey: Survey) {
  claim if succeeds { io.update returned _ }

  bytes = survey_json.encode(survey).into_bytes()
  path = copy @path
  io.update(path, found => {
    if found is some(held) {
      is_ours = (@last_seen is some(seen) and seen == held)
        or (@unconfirmed is some(written) and written == held)
      if not is_ours { fail ChangedElsewhere {} }
      @last_seen = copy held
    }

    @unconfirmed = bytes
    bytes
  })

  // If the earlier contents come back now, someone else has put them there.
  @last_seen = bytes
  @unconfirmed = none
}
