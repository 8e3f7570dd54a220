// Keeps a survey in its file, and never writes over a change that someone else made there.
import io
import ./survey { Survey }
import ./survey_json

pub type SurveyFile {
  path: Path,
  // What the file held when it was last read, or none if it was missing.
  last_read: List<u8>?,
  // A save that fails may still have replaced the file, so it holds either this or `last_read`.
  last_written: List<u8>? = none,
}

pub data ChangedElsewhere {}

ChangedElsewhere is Shown {
  fn text(self) -> LogLine { "another program has changed the file" }
}

pub fn SurveyFile.open(take path: Path) -> SurveyFile {
  last_read = some(io.read(path)) catch io.Error { reason: :missing, .. } { none }
  SurveyFile { path, last_read }
}

// Returns the survey that was last read from the file, or none if there was no file.
pub fn SurveyFile.survey(self) -> Survey? { survey_json.decode(try @last_read) }

pub fn SurveyFile.save(edit self, survey: Survey) {
  bytes = survey_json.encode(survey).into_bytes()
  path = copy @path
  io.update(path, found => {
    if found is some(held) {
      is_ours = (@last_read is some(read) and read == held)
        or (@last_written is some(written) and written == held)
      if not is_ours { fail ChangedElsewhere {} }
      @last_read = copy held
    }

    @last_written = bytes
    bytes
  })
}
