// contacts FILE [--report | --geojson]
//
// Logs the contacts between rock units along a mapping traverse, and saves each change in FILE.
import cli
import io
import printf
import screen_io { ScreenIo }
import settings
import system
import terminal
import extra/term_ui as ui
import ./app { App, SaveFailure }
import ./geojson
import ./inversions
import ./report
import ./spare { Spare }
import ./survey { Survey }
import ./survey_file { SurveyFile }
import ./survey_json
import ./view

// Logs the contacts between rock units in FILE, and lists those that are out of order.
data Options {
  file: cli.File,
  report: Bool,   // print the inversions by station, and exit
  geojson: Bool,  // print every contact as GeoJSON, and exit
} where not (report and geojson), "--report and --geojson can't be given together"

Options is cli.Cli { file as "FILE" }

// How long the program has to finish after a signal such as SIGTERM.
const time_to_stop = 5s

const time_between_retries = 2s

// Nothing changes the disk except by these careful paths.
claim never uses files except [files.read, SurveyFile.save, Spare.save, Spare.remove]
claim never uses Spare.remove except [Saver.secure]

type Failure { message: LogLine }

// `tried` and `saved` are the last revisions of the survey that a save began and finished with.
// `kept` is the survey that was opened, or else the last one whose save succeeded.
// `spare` is none if the user has no home folder.
type Saver {
  file: SurveyFile,
  kept: ProofOnly<Survey>,
  tried: Int = 0,
  saved: Int = 0,
  spare: Spare?,
  spared: Spared? = none,
}

// The survey that was last saved in the spare, unless a later try failed or it's no longer needed.
data Spared { path: Path, revision: Int, survey: ProofOnly<Survey> }

fn Saver.save_changes(edit self, app: App) {
  claim identical(@kept, old @kept)
    or (last SurveyFile.save(_, written) returned _ and identical(written, @kept))
  claim if old @saved == app.revision {
    succeeds and (@tried, @saved) == (old @tried, old @saved) and identical(@kept, old @kept)
  } else if succeeds {
    (@tried, @saved) == (app.revision, app.revision) and identical(@kept, app.survey)
  } else {
    (@tried, @saved) == (app.revision, old @saved)
  }

  if @saved == app.revision { return }
  @tried = app.revision
  @file.save(app.survey)
  @saved = app.revision
  @kept = proof_only(app.survey)
}

// Returns the spare's path if it has all the work. Each retry looks at the spare again, so the
// warning doesn't go on naming one that's been removed.
fn Saver.save_spare(edit self, app: App) -> Path? {
  claim (@tried, @saved) == (old @tried, old @saved) and identical(@kept, old @kept)
  claim if @spared is some(now) {
    identical(result, now.path)
      and now.revision == app.revision
      and if identical(@spared, old @spared) and Spare.save never called {
        last Spare.is_intact(_) returned true
      } else {
        last Spare.save(_, written) returned path
          and identical((path, written), (now.path, now.survey))
          and identical(written, app.survey)
      }
  } else {
    result is none
  }

  earlier = @spared.take()
  edit spare = @spare else return none
  is_current = earlier?.revision == app.revision and (spare.is_intact() catch _ { false })
  @spared = if is_current {
    earlier
  } else {
    path = spare.save(app.survey) catch _ { return none }
    Spared { path, revision: app.revision, survey: proof_only(app.survey) }
  }

  @spared?.path
}

// Puts the work in the survey's file, or failing that in the spare.
fn Saver.secure(edit self, app: App) -> SaveFailure? {
  proved require is_reported(self, app, app.save_failure) or has_new_change(self, app)

  claim is_reported(self, app, result)

  // The spare goes only once the survey's own file has all the work.
  claim before Spare.remove(_) { last Saver.save_changes(_, _) returned _ }

  @save_changes(app) catch e {
    return SaveFailure { reason: "{e}", spare: @save_spare(app) }
  }

  @spared = none

  // No work is at risk if this fails, and the next call tries again.
  if edit @spare is some(spare) {
    spare.remove() catch _ {}
  }

  none
}

// Saves a change before the screen shows it. After a failure the work goes on under a warning, and
// the save is tried again.
fn Saver.autosave(edit self, edit app: App) {
  proved require is_reported(self, app, app.save_failure) or has_new_change(self, app)

  claim is_reported(self, app, app.save_failure)
  claim identical(app.survey, (old app).survey)

  if @saved == app.revision { return }
  if @tried != app.revision or ui.every("retry", time_between_retries) {
    app.save_failure = @secure(app)
  }
}

// True if the survey as it stands has been saved, or else `failure` says that it hasn't. That names
// a spare exactly when the survey as it stands has been saved there.
spec fn is_reported(saver: Saver, app: App, failure: SaveFailure?) -> Bool {
  saver.tried == app.revision
    and (if failure is none {
      saver.saved == app.revision and identical(saver.kept, app.survey)
    } else {
      saver.saved < app.revision
    })
    and identical(failure?.spare, saver.spared?.path)
    and if saver.spared is some(spared) {
      spared.revision == app.revision and identical(spared.survey, app.survey)
    }
}

// True if no save has yet been tried for the last change.
spec fn has_new_change(saver: Saver, app: App) -> Bool {
  saver.saved <= saver.tried < app.revision and saver.spared?.revision != app.revision
}

type Logger { app: App, saver: Saver }
  claim is_reported(@saver, @app, @app.save_failure)

fn Logger.new(take file: SurveyFile, take spare: Spare?, take survey: Survey) -> Logger {
  claim never uses files except [files.read]

  earlier_spares = spare?.list_all() else []
  saver = Saver { file, kept: proof_only(survey), spare }
  Logger { app: App.new(survey, earlier_spares), saver }
}

// Draws the screen, handles any key, and saves what that changed.
fn Logger.respond(edit self) {
  view.show(edit @app)
  @saver.autosave(edit @app)
}

// Makes a last try at any save that has failed.
fn Logger.finish(edit self) {
  claim if @app.save_failure is none { identical(@saver.kept, @app.survey) }

  @app.save_failure = @saver.secure(@app)
}

fn open(path: Path) -> (SurveyFile, Survey?) {
  file = SurveyFile.open(path) catch e { fail Failure { message: "can't read the survey: {e}" } }
  survey = file.survey() catch e {
    fail Failure { message: "that file isn't a valid survey: {system.unquoted_line(e.reason)}" }
  }

  (file, survey)
}

// Returns none if the user has no home folder.
fn spare_for(path: Path) -> Spare? {
  folder = try (settings.path("HOME/unsaved-surveys") catch _ { none })
  Spare(folder, system.decode_file_name((try path.name()).bytes))
}

// Takes over the terminal, runs the view until it ends, and then puts the terminal back.
fn run_on_screen(edit logger: Logger) -> ui.Ending {
  (ending, received) = terminal.full_screen(time_to_stop, screen => with ScreenIo = screen.io() {
    // `ui.run` would undo an event that panics, and the saver would forget what it had written.
    ui.run_without_undo((edit provider) => with ui.View = edit provider { logger.respond() })
  }) catch e {
    fail Failure { message: "can't use the terminal: {e}" }
  }

  // If a signal stopped the program, it exits by that signal once main has returned.
  if received is some(signal) { Signals.exit_with_signal(signal) }
  ending
}

fn log_contacts(path: Path) -> u8 {
  (file, survey) = open(path)
  var logger = Logger(file, spare_for(path), survey else Survey.new())
  ending = run_on_screen(edit logger)
  logger.finish()
  if logger.app.save_failure is some(failure) {
    reason = system.unquoted_line(failure.reason)
    if failure.spare is some(spare) {
      Console.print(printf.replace_control_chars(spare.display()))
      fail Failure { message: "can't save the survey, so it's in the spare named above: {reason}" }
    }

    Console.print(survey_json.encode(logger.app.survey).trim_end())
    fail Failure { message: "can't save the survey, so it's printed above: {reason}" }
  }

  match ending {
    :quit => 0
    :interrupted => 130  // as a shell reports Ctrl-C
  }
}

// A mistyped name mustn't look like a survey that has nothing in it.
fn read_existing(path: Path) -> Survey {
  (_, some(survey)) = open(path) else fail Failure { message: "there's no such file" }
  survey
}

fn print_report(path: Path) -> u8 {
  survey = read_existing(path)
  candidates = inversions.candidates(survey)
  Console.print("{report.title}: {report.summary(candidates).lower_ascii()}")
  for line in report.lines(survey, candidates) {
    if line is not :inversion(_, _) { Console.print("") }
    Console.print(printf.replace_control_chars(report.text(survey, line)))
  }

  0
}

fn print_map(path: Path) -> u8 {
  claim never uses files except [files.read]

  Console.print(geojson.encode(read_existing(path)))
  0
}

fn main() -> u8 {
  options = cli.read<Options>("contacts") catch e { return cli.report(e) }
  path = options.file.path()
  {
    if options.report { return print_report(path) }
    if options.geojson { return print_map(path) }
    log_contacts(path)
  } catch failure {
    io.report(1, "contacts: {failure.message}")
  }
}
