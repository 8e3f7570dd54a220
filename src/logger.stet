// Joins the screen to the saver, so that no change is shown without a save or a warning.
import ./app { App }
import ./saver { Saver, is_saved_or_warned }
import ./spare { Spare }
import ./survey { Survey }
import ./survey_file { SurveyFile }
import ./view

pub type Logger { pub readonly app: App, saver: Saver }
  claim is_saved_or_warned(@saver, @app, @app.save_failure)

pub fn Logger.new(take file: SurveyFile, take spare: Spare?, take survey: Survey) -> Logger {
  claim never uses files except [files.read]

  earlier_spares = spare?.list_all() else []
  saver = Saver(file, spare, survey)
  Logger { app: App.new(survey, earlier_spares), saver }
}

// Draws the screen, handles any key, and saves what that changed.
pub fn Logger.respond(edit self) {
  view.show(edit @app)
  @saver.autosave(edit @app)
}

// Makes a last try at any save that has failed.
pub fn Logger.finish(edit self) {
  claim if @app.save_failure is none { identical(@saver.kept, @app.survey) }

  @app.save_failure = @saver.secure(@app)
}
