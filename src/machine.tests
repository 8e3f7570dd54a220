// Runs the real main on a simulated machine, where waiting takes no time.
import extra/tui
import server/scenarios {
  HostProcess, becomes_true, main_host, read_file, start_command, wait, write_file,
}
import ./main
import ./saver { time_between_retries }
import ./survey { Survey }
import ./survey_json

pub fn on_machine(files: [(Str, [u8])], settings: [Str], scene: fn()) {
  scenarios.run(main.main, autostart: false, settings: settings, files: files, scene)
}

pub fn in_empty_folder(scene: fn()) { on_machine([], [], scene) }

// Starts with this text in survey.json. There's no home folder, and so no spare.
pub fn with_file(contents: Str, scene: fn()) { on_machine([("survey.json", contents)], [], scene) }

pub fn with_survey(survey: Survey, scene: fn()) { with_file(survey_json.encode(survey), scene) }

pub const spares_folder = "/home/ann/unsaved-surveys"

// Starts with the survey in `file`, and with a home folder that has no spares yet.
pub fn at_home(survey: Survey, file: Str = "survey.json", scene: fn()) {
  on_machine(
    [(file, survey_json.encode(survey)), ("/home/ann/.profile", "")],
    ["HOME=/home/ann"],
    scene,
  )
}

pub fn start(file: Str = "survey.json") -> HostProcess { start_command(file, has_terminal: true) }

// Starts the program, and then adds a blank line to its file, as another program might.
pub fn start_and_meddle(file: Str = "survey.json") -> HostProcess {
  program = start(file)
  press(program, "", "quit")
  contents = read_file(file) else panic("there's no {file}")
  write_file(file, "{contents}\n")
  program
}

pub fn screen(program: HostProcess) -> Text {
  var pane = tui.Pane.new(80, 24, 0)
  _ = pane.push(program.terminal_output().bytes)
  pane.frame(0).text()
}

// Returns what's in view once the terminal has been made 12 rows high.
pub fn small_screen(program: HostProcess) -> Text { screen(program).lines()[..12].join("\n") }

// Types the keys, and waits for the screen to show the text.
pub fn press(program: HostProcess, keys: Str, expected: Str) {
  program.type_text(keys)
  expect becomes_true(1s, () => screen(program).contains(expected))
}

pub fn wait_for_retry() { wait(time_between_retries + 1s) }

pub fn quit(program: HostProcess) -> Int? {
  program.type_text("q")
  program.wait_for_exit(10s)
}

pub fn saved(file: Str = "survey.json") -> Survey {
  survey_json.decode(read_file(file) else panic("there's no {file}"))
}

// Returns the path of each spare. A save that's cut short may also leave a hidden file.
pub fn spares() -> List<Text> {
  paths = main_host().edit_disk(disk => disk.files.keys())
  paths.filter(path => path.starts_with("{spares_folder}/") and not path.contains("/."))
}

// Returns the path of the spare that the screen names.
pub fn named_spare(program: HostProcess) -> Text? {
  name = (try screen(program).cut_text("Spare: ").1).words().first()
  "{spares_folder}/{try name}"
}
