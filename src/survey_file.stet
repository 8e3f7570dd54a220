// Keeps a survey in its file, and never writes over a change that someone else made there.
import file_changes
import io
import ./survey { Survey }
import ./survey_json

pub type SurveyFile {
  pub readonly path: Path,
  // What the file held when it was last read or saved, or none if it was missing.
  last_seen: List<u8>?,
  // A save that fails may still have replaced the file, so it holds either this or `last_seen`.
  unconfirmed: List<u8>? = none,
}

pub data ChangedElsewhere {}

ChangedElsewhere is Shown {
  fn text(self) -> LogLine { "another program has changed the file" }
}

pub fn SurveyFile.open(take path: Path) -> SurveyFile {
  last_seen = some(io.read(path)) catch io.Error { reason: :missing, .. } { none }
  SurveyFile { path, last_seen }
}

// For a file that's yet to be made. Whatever already has its name is someone else's.
pub fn SurveyFile.new(take path: Path) -> SurveyFile { SurveyFile { path, last_seen: none } }

// Returns the survey that the file was last known to hold, or none if there was no file.
pub fn SurveyFile.survey(self) -> Survey? { survey_json.decode(try @last_seen) }

fn SurveyFile.is_ours(self, held: [u8]) -> Bool {
  (@last_seen is some(seen) and seen == held) or (@unconfirmed is some(written) and written == held)
}

pub fn SurveyFile.save(edit self, survey: Survey) {
  claim if succeeds { io.update returned _ }

  bytes = survey_json.encode(survey).into_bytes()
  path = copy @path
  io.update(path, found => {
    if found is some(held) {
      if not @is_ours(held) { fail ChangedElsewhere {} }
      @last_seen = copy held
    }

    @unconfirmed = bytes
    bytes
  })

  // If the earlier contents come back now, someone else has put them there.
  @last_seen = bytes
  @unconfirmed = none
}

// True if the last save succeeded, and the file is still as that left it.
pub fn SurveyFile.is_intact(self) -> Bool {
  @unconfirmed is none and @last_seen is some(seen) and file_changes.snapshot(@path).bytes == seen
}

// Removes the file, unless someone else has changed it.
pub fn SurveyFile.remove(self) {
  found = file_changes.snapshot(@path)
  if found.bytes is some(held) and @is_ours(held) { found.remove_if_unchanged(@path) }
}
