// Saves each change in the survey's file, or failing that in a spare, and says which has the work.
import extra/term_ui as ui
import ./app { App, SaveFailure }
import ./spare { Spare }
import ./survey { Survey }
import ./survey_file { SurveyFile }

pub const time_between_retries = 2s

pub type Saver {
  file: SurveyFile,
  // The survey that was opened, or else the last one whose save succeeded.
  pub readonly kept: ProofOnly<Survey>,
  // The last revisions of the survey that a save began and finished with.
  tried: Int = 0,
  saved: Int = 0,
  // This is none if the user has no home folder.
  spare: Spare?,
  // This is dropped if a later try at the spare fails, or once the spare is no longer needed.
  receipt: Receipt? = none,
}

// What was last saved in the spare, and where.
data Receipt { path: Path, revision: Int, survey: ProofOnly<Survey> }

// `opened` is the survey that the run starts with, which needs no save.
pub fn Saver.new(take file: SurveyFile, take spare: Spare?, opened: Survey) -> Saver {
  Saver { file, kept: proof_only(opened), spare }
}

fn Saver.save_changes(edit self, app: App) {
  claim identical(@kept, old @kept)
    or (last SurveyFile.save(_, written) returned _ and identical(written, @kept))
  claim if old @saved == app.revision {
    succeeds and (@tried, @saved) == (old @tried, old @saved) and identical(@kept, old @kept)
  } else if succeeds {
    (@tried, @saved) == (app.revision, app.revision) and identical(@kept, app.survey)
  } else {
    (@tried, @saved) == (app.revision, old @saved)
  }

  if @saved == app.revision { return }
  @tried = app.revision
  @file.save(app.survey)
  @saved = app.revision
  @kept = proof_only(app.survey)
}

// Returns the spare's path if it has all the work. Each retry looks at the spare again, so the
// warning doesn't go on naming one that's been removed.
fn Saver.save_spare(edit self, app: App) -> Path? {
  claim (@tried, @saved) == (old @tried, old @saved) and identical(@kept, old @kept)
  claim if @receipt is some(now) {
    identical(result, now.path)
      and now.revision == app.revision
      and if identical(@receipt, old @receipt) and Spare.save never called {
        last Spare.is_intact(_) returned true
      } else {
        last Spare.save(_, written) returned path
          and identical((path, written), (now.path, now.survey))
          and identical(written, app.survey)
      }
  } else {
    result is none
  }

  earlier = @receipt.take()
  edit spare = @spare else return none
  is_current = earlier?.revision == app.revision and (spare.is_intact() catch _ { false })
  @receipt = if is_current {
    earlier
  } else {
    path = spare.save(app.survey) catch _ { return none }
    Receipt { path, revision: app.revision, survey: proof_only(app.survey) }
  }

  @receipt?.path
}

// Puts the work in the survey's file, or failing that in the spare.
pub fn Saver.secure(edit self, app: App) -> SaveFailure? {
  proved require is_saved_or_warned(self, app, app.save_failure) or has_new_change(self, app)

  claim is_saved_or_warned(self, app, result)

  // The spare goes only once the survey's own file has all the work.
  claim before Spare.remove(_) { last Saver.save_changes(_, _) returned _ }

  @save_changes(app) catch e {
    return SaveFailure { reason: "{e}", spare: @save_spare(app) }
  }

  @receipt = none

  // No work is at risk if this fails, and the next call tries again.
  if edit @spare is some(spare) {
    spare.remove() catch _ {}
  }

  none
}

// Saves a change before the screen shows it. After a failure the work goes on under a warning, and
// the save is tried again.
pub fn Saver.autosave(edit self, edit app: App) {
  proved require is_saved_or_warned(self, app, app.save_failure) or has_new_change(self, app)

  claim is_saved_or_warned(self, app, app.save_failure)
  claim identical(app.survey, (old app).survey)

  if @saved == app.revision { return }
  if @tried != app.revision or ui.every("retry", time_between_retries) {
    app.save_failure = @secure(app)
  }
}

// True if the survey as it stands has been saved, or else `failure` says that it hasn't. That names
// a spare exactly when the survey as it stands has been saved there.
pub spec fn is_saved_or_warned(saver: Saver, app: App, failure: SaveFailure?) -> Bool {
  saver.tried == app.revision
    and (if failure is none {
      saver.saved == app.revision and identical(saver.kept, app.survey)
    } else {
      saver.saved < app.revision
    })
    and identical(failure?.spare, saver.receipt?.path)
    and if saver.receipt is some(receipt) {
      receipt.revision == app.revision and identical(receipt.survey, app.survey)
    }
}

// True if no save has yet been tried for the last change.
pub spec fn has_new_change(saver: Saver, app: App) -> Bool {
  saver.saved <= saver.tried < app.revision and saver.receipt?.revision != app.revision
}
