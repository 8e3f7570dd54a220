// contacts FILE [--report | --geojson]
//
// Logs the contacts between rock units along a mapping traverse, and saves each change in FILE.
import cli
import io
import printf
import screen_io { ScreenIo }
import settings
import system
import terminal
import extra/term_ui as ui
import ./geojson
import ./inversions
import ./logger { Logger }
import ./report
import ./saver { Saver }
import ./spare { Spare }
import ./survey { Survey }
import ./survey_file { SurveyFile }
import ./survey_json

// Logs the contacts between rock units in FILE, and lists those that are out of order.
data Options {
  file: cli.File,
  report: Bool,   // print the inversions by station, and exit
  geojson: Bool,  // print every contact as GeoJSON, and exit
} where not (report and geojson), "--report and --geojson can't be given together"

Options is cli.Cli { file as "FILE" }

// How long the program has to finish after a signal such as SIGTERM.
const time_to_stop = 5s

// Nothing changes the disk except by these careful paths.
claim never uses files except [files.read, SurveyFile.save, Spare.save, Spare.remove]
claim never uses Spare.remove except [Saver.secure]

type Failure { message: LogLine }

fn open(path: Path) -> (SurveyFile, Survey?) {
  file = SurveyFile.open(path) catch e { fail Failure { message: "can't read the survey: {e}" } }
  survey = file.survey() catch e {
    fail Failure { message: "that file isn't a valid survey: {system.unquoted_line(e.reason)}" }
  }

  (file, survey)
}

// Returns none if the user has no home folder.
fn spare_for(path: Path) -> Spare? {
  folder = try (settings.path("HOME/unsaved-surveys") catch _ { none })
  Spare(folder, system.decode_file_name((try path.name()).bytes))
}

// Takes over the terminal, runs the view until it ends, and then puts the terminal back.
fn run_on_screen(edit logger: Logger) -> ui.Ending {
  (ending, received) = terminal.full_screen(time_to_stop, screen => with ScreenIo = screen.io() {
    // `ui.run` would undo an event that panics, and the saver would forget what it had written.
    ui.run_without_undo((edit provider) => with ui.View = edit provider { logger.respond() })
  }) catch e {
    fail Failure { message: "can't use the terminal: {e}" }
  }

  // If a signal stopped the program, it exits by that signal once main has returned.
  if received is some(signal) { Signals.exit_with_signal(signal) }
  ending
}

fn log_contacts(path: Path) -> u8 {
  (file, survey) = open(path)
  var logger = Logger(file, spare_for(path), survey else Survey.new())
  ending = run_on_screen(edit logger)
  logger.finish()
  if logger.app.save_failure is some(failure) {
    reason = system.unquoted_line(failure.reason)
    if failure.spare is some(spare) {
      Console.print(printf.replace_control_chars(spare.display()))
      fail Failure { message: "can't save the survey, so it's in the spare named above: {reason}" }
    }

    Console.print(survey_json.encode(logger.app.survey).trim_end())
    fail Failure { message: "can't save the survey, so it's printed above: {reason}" }
  }

  match ending {
    :quit => 0
    :interrupted => 130  // as a shell reports Ctrl-C
  }
}

// A mistyped name mustn't look like a survey that has nothing in it.
fn read_existing(path: Path) -> Survey {
  (_, some(survey)) = open(path) else fail Failure { message: "there's no such file" }
  survey
}

fn print_report(path: Path) -> u8 {
  survey = read_existing(path)
  candidates = inversions.candidates(survey)
  Console.print("{report.title}: {report.summary(candidates).lower_ascii()}")
  for line in report.lines(survey, candidates) {
    if line is not :inversion(_, _) { Console.print("") }
    Console.print(printf.replace_control_chars(report.text(survey, line)))
  }

  0
}

fn print_map(path: Path) -> u8 {
  claim never uses files except [files.read]

  Console.print(geojson.encode(read_existing(path)))
  0
}

fn main() -> u8 {
  options = cli.read<Options>("contacts") catch e { return cli.report(e) }
  path = options.file.path()
  {
    if options.report { return print_report(path) }
    if options.geojson { return print_map(path) }
    log_contacts(path)
  } catch failure {
    io.report(1, "contacts: {failure.message}")
  }
}
