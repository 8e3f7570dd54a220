// Answers the question that comes before a removal or a merge.
import ./app { App }
import ./desk {
  Desk, backspace, ctrl_h, desk_after, desk_on_unit, down, end, escape, page_down, pasted, right,
  up,
}
import ./samples { codes, knockan, recorded, two_inversions }
import ./survey_json

const refusal = "answer yes or no"

test "a unit is removed only after yes, and only if no contact uses it" {
  var desk = Desk(knockan())
  expect desk.press("2xy\r").contains("Can't remove L: a contact at station K1 uses it.")
  expect desk.press("{down.repeat(4)}x").contains("Remove unit Cf from the column?")
  _ = desk.press("n\r")
  expect desk.app.revision == 0
  _ = desk.press("xy\r")
  expect codes(desk.app.survey) == ["L", "M", "T", "Cq", "Od"]
}

test "no, or Esc after any answer, closes the question and changes nothing" {
  keys = each("xno\r", "xn\r", "xNo\r\r", "xyes{escape}")
  desk = desk_on_unit(two_inversions(), each("Od", "Qa"), keys)
  expect desk.app.dialog is none and desk.app.revision == 0
}

test "each question starts with no answer, and says how to give one" {
  var desk = desk_on_unit(two_inversions(), "Qa", "xyes{escape}")
  screen = desk.press("x")
  expect screen.contains("Type yes/no, then Enter") and not screen.contains(refusal)
  expect desk.press("\r").contains("Remove unit Qa from the column?") and desk.app.revision == 0
}

test "yes and Enter removes what was named, and changes nothing else" {
  unit = desk_on_unit(two_inversions(), "Qa", each("xyes\r\r", "xy\r", "xYES\r", "xye \r"))
  expect codes(unit.app.survey) == ["M", "Od", "Q"] and unit.app.dialog is none

  station = desk_after(two_inversions(), "xyes\r\r\r")
  expect recorded(station.app.survey) == ["A: M/Od"] and station.app.dialog is none
}

test "yes doesn't remove a unit that's in use" {
  var desk = desk_on_unit(two_inversions(), "Od")
  expect desk.press("xy\r").contains("Can't remove Od: a contact at station A uses it.")
  expect desk.app.dialog is none and desk.app.revision == 0
}

test "any other word, or none, is refused and stays to be corrected" {
  word = each("", "ok", "yn", "yy", "q", "3", "y es", "yess", "nope")
  var desk = desk_after(two_inversions(), "\tx{word}\r")
  screen = desk.press("")
  expect ["Remove Od over Q from station B?", "Answer     {word}", refusal].all(
    text => screen.contains(text)
  )

  expect desk.app.revision == 0 and desk.app.page is :stations and not desk.session.has_quit()
}

test "Backspace erases the answer's last letter, and the refusal goes" {
  var desk = desk_after(two_inversions(), "\tx{each("yn", "yn\r", "yn \r")}")
  expect not desk.press(each(backspace, ctrl_h)).contains(refusal) and desk.app.revision == 0
  _ = desk.press("\r")
  expect recorded(desk.app.survey) == ["A: M/Od", "B:"]
  expect codes(desk.app.survey) == codes(two_inversions())
}

test "an Esc that runs into the next key doesn't leave a yes for Enter to carry out" {
  key = each("x", "3", "Y", "\r", "\t", down, backspace, escape)
  expect desk_on_unit(two_inversions(), "Qa", "xyes{escape}{key}\r").app.revision == 0
}

test "a pasted answer is read as if it were typed, and still needs Enter" {
  var desk = desk_on_unit(two_inversions(), "Qa", "x{pasted("\u{a0}Yes\r\n")}")
  expect desk.app.dialog is some(:question(_)) and desk.app.revision == 0
  expect desk.press("\r").contains("Removed unit Qa.")
}

test "a question that's taller than the screen scrolls, and leaves the answer in view" {
  var survey = two_inversions()
  survey.amend_station(1, "very ".repeat(120) + "long", survey.stations[1].position)
  var desk = Desk(survey)
  desk.session.resize((50, 12))
  expect desk.press("xnope").contains("Remove station very")
  screen = desk.press("{page_down}{page_down}")
  expect screen.contains("contact?") and screen.contains("Answer     nope")
}

test "a second answer after a removal doesn't move a unit" {
  var desk = Desk(knockan())
  expect desk.press("2xy\ry\r").contains("Can't remove L")
  _ = desk.press("{down.repeat(2)}nX\r\rxy\ry\r")
  expect codes(desk.app.survey) == codes(knockan())
}

// A cold or wet finger often presses a key twice, and the second press lands on the page below.
test "a key that closes a question or a form changes nothing if it's pressed again" {
  questions: List<Text> = [
    "x",
    "{up}x",
    "\tx",
    "2x",
    "2{down.repeat(4)}x",
    "2{down.repeat(5)}x",
    "2mOd\r",
  ]
  forms: List<Text> = [
    "n\r1\r2",
    "e\r\r",
    "cL\rT",
    "\tcL\rT",
    "2nX\r",
    "2e\r",
    "kf\r",
    "\tki\rsill",
    "3{down}kf\r",
  ]
  for keys in questions.flat_map(keys => [keys + "y", keys + "n"]) + forms {
    var opened = Desk(knockan())
    _ = opened.press(keys)
    expect opened.app.dialog is not none

    var ways_out = 0
    for event in opened.session.active_events() {
      var desk = copy opened
      desk.session.send_event(event)
      _ = desk.frame()
      if desk.app.dialog is not none { continue }

      ways_out += 1
      answered = survey_json.encode(desk.app.survey)
      for _ in 0..3 {
        desk.session.send_event(event)
        _ = desk.frame()
        expect survey_json.encode(desk.app.survey) == answered
      }
    }

    expect ways_out >= 2  // Esc, and the key that goes ahead
  }
}

// Each question, the keys that ask it, and the column and the stations after a yes.
table Asked | keys: Text       | left: Str {
  unit      | "2{end}x"        | "M Od Q, A: M/Od, B: Od/Q"
  used_unit | "2{down}x"       | "M Od Q Qa, A: M/Od, B: Od/Q"
  merge     | "2{end}{up}mM\r" | "M Od Qa, A: M/Od, B: Od/M"
  station   | "{up}x"          | "M Od Q Qa, B: Od/Q"
  contact   | "\tx"            | "M Od Q Qa, A: M/Od, B:"
}

// These letters are the answers' own, the pages' keys, and some that only look like an answer's.
const answer_letters = "yesnoYESNOckmxfq123\u{e9}\u{17f}\u{443}\u{5ca9}".char_list()

// The last of these is a click on a tab.
const moves: List<Text> = ["\t", up, down, right, end, page_down, "\x1b[<0;3;1M"]

type AnswerKey = start(is_yes: Bool, u8) | letter(u8) | space | move(u8) | erase | enter | escape
type AnswerKeys = List<AnswerKey> where it.size <= 12

fn answer_text(key: AnswerKey) -> Text {
  match key {
    :start(is_yes, size) => (if is_yes { "yes" } else { "no" }).first_bytes(1 + size % 3)
    :letter(at) => "{answer_letters[at % answer_letters.size]}"
    :space => " "
    :move(at) => moves[at % moves.size]
    :erase => backspace
    :enter => "\r"
    :escape => escape
  }
}

fn outline(app: App) -> Text {
  ([codes(app.survey).join(" ")] + recorded(app.survey)).join(", ")
}

// Presses the keys until a plain reading of them closes the question.
fn answer_by(asked: Asked, keys: [AnswerKey]) {
  var desk = desk_after(two_inversions(), asked.keys), typed = List<Char>()
  desk.session.resize((50, 12))
  was = copy desk.app
  for key in keys {
    screen = desk.press(answer_text(key))
    if key is :start(_, _) | :letter(_) | :space { typed.extend(answer_text(key).char_list()) }
    if key is :erase {
      while typed.pop() == ' ' {}
    }

    word = Text(typed.map(char => "{char}").join("").trim())
    if key is :enter and word.lower_ascii() is "y" | "ye" | "yes" {
      expect desk.app.dialog is none and outline(desk.app) == asked.left
      return
    }

    app = desk.app
    expect app.revision == 0 and not desk.session.has_quit()
    expect (app.page, app.unit, app.station, app.contact)
      == (was.page, was.unit, was.station, was.contact)

    is_canceled = key is :escape or (key is :enter and word.lower_ascii() is "n" | "no")
    expect (app.dialog is none) == is_canceled
    if is_canceled { return }

    if key is :enter { expect screen.contains(refusal) }
    row = screen.lines().first_where(line => line.starts_with("│ Answer")) else panic("it's hidden")
    expect row.contains(word.last_bytes(20))
  }
}

test "only a yes and Enter removes anything, and no other key changes anything" (
  asked: Asked,
  keys: AnswerKeys,
) {
  answer_by(asked, keys + [:enter])
}

// A quick run draws only a few short lists.
test "no key removes anything without a yes and Enter, on its own or after either answer" {
  asked = each(Asked.all)
  keys = List.filled_by(answer_letters.size, at => AnswerKey.letter(u8(at)))
    + List.filled_by(moves.size, at => AnswerKey.move(u8(at)))
    + [:space, :erase, :enter, :escape]
  for key in keys {
    answer_by(asked, [key, :enter])
    for is_yes in [false, true] { answer_by(asked, [:start(is_yes, 0), key, :enter]) }
  }
}
