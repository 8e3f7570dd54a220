import ./desk {
  Desk, backspace, ctrl_h, desk_after, desk_on_unit, down, end, escape, home, page_down, page_up,
  pasted, right, up,
}
import ./samples { codes, open_and_explained, recorded, remarks, two_inversions }

test "a kind's name chooses that kind, in either case and with spaces around it" {
  var desk = Desk(open_and_explained())
  screen = desk.press("{up}k{each("fault", "Fault", "F", "fault ", " FAULT")}\rMoine Thrust\r")
  expect remarks(desk.app.survey, 0) == [(:fault, "Moine Thrust")]
  expect screen.contains("0 open of 2 inversions at 2 stations")
}

test "each start of each name saves its own kind, and keeps the note" {
  kind = each(Kind.all)
  for size in 1..=kind.name.size {
    var desk = Desk(open_and_explained())
    _ = desk.press("k{kind.name[..size]}\r\r")
    expect desk.app.dialog is none and remarks(desk.app.survey, 1) == [(kind, "sill")]
  }
}

test "a word that's no kind marks none, and is refused from either field" {
  var desk = Desk(open_and_explained())
  keys = each("thrust\r\r", "fualt\r\r", "dike\r\r", "fMoine Thrust\r\r", "thrust\t\r")
  screen = desk.press("k{keys}")
  expect desk.app.dialog is some(:kind(_)) and screen.contains("no kind")
  expect screen.count("( )") == 5 and not ui.highlighted_text(desk.frame()).contains("(")
  _ = desk.press(escape)
  expect desk.app.revision == 0 and remarks(desk.app.survey, 1) == [(:intrusive, "sill")]
}

// Returns the kind that's saved if these keys are pressed on an intrusive contact's kind.
fn kind_saved_by(keys: Str) -> Kind? {
  var desk = Desk(open_and_explained())
  _ = desk.press("k{keys}\r\r")
  if desk.app.revision == 0 { none } else { desk.app.survey.stations[1].contacts[0].kind }
}

test "one first letter replaces another, and the arrows still choose" {
  for (keys, kind) in [
    ("fi", Kind.intrusive),
    ("ff", :fault),
    ("fover", :overturned),
    (" f I", :intrusive),
    ("{down}{down}", :fault),
  ] {
    var desk = Desk(open_and_explained())
    _ = desk.press("{up}k{keys}\r\r")
    expect remarks(desk.app.survey, 0) == [(kind, "")]
  }
}

test "Backspace erases the word's last letter, and with none left the kind is as it was" {
  expect kind_saved_by("faulr{each(backspace, ctrl_h, " {backspace}")}") == :fault
  expect kind_saved_by("fe\u{301}{backspace}") == :fault
  expect kind_saved_by("dy{backspace}{backspace}") == :intrusive
  expect kind_saved_by("{down}fd{backspace}{backspace}") == :overturned
}

test "Up or Down drops the word, and moves on from the kind that was last marked" {
  expect kind_saved_by("thrust{down}") == :overturned
  expect kind_saved_by("fx{up}") == :depositional
  expect kind_saved_by("ux{up}") == :unclassified
}

test "the page keys, the wheel and a click drop the word too" {
  expect kind_saved_by("thrust{page_up}") == :unclassified
  expect kind_saved_by("thrust{page_down}") == :overturned

  // The mouse is on the row for a fault.
  for (button, kind) in [(64, Kind.fault), (65, :overturned), (0, :fault)] {
    expect kind_saved_by("thrust\x1b[<{button};32;13M") == kind
  }
}

test "a paste is read as if it were typed" {
  expect kind_saved_by(pasted("\u{a0}Fault\r\n")) == :fault
  expect kind_saved_by(pasted(each("thrust", "fa\rult"))) is none
}

test "a refusal goes when the word is corrected, and the note is kept" {
  var desk = Desk(open_and_explained())
  expect desk.press("kfaulr\t 2\r").contains("no kind")
  expect not desk.press("\t{backspace}").contains("no kind")
  _ = desk.press("\r\r")
  expect remarks(desk.app.survey, 1) == [(:fault, "sill 2")]
}

type Letters = Int where 1 <= it <= 12
type Keyboard = Int where 0 <= it < 32

const keyboard = "abcdefghijklmnopqrstuvwxyz1-?\u{e9}\u{130}\u{5ca9}"

type KindKey =
  | name(Kind, Letters, is_capital: Bool)
  | stray(Keyboard)
  | space
  | erase
  | up
  | down
  | home
  | end
  | save(is_from_note: Bool)

type KindKeys = List<KindKey> where it.size <= 20

// What a person at the form has done so far. `typed` never starts with a space.
data Classifier { saved: Kind, before: Kind, last_marked: Kind, typed: List<Char> = [] }

fn Classifier.new(saved: Kind) -> Classifier {
  Classifier { saved, before: saved, last_marked: saved }
}

fn Classifier.word(self) -> Text { @typed.map(char => "{char}").join("").trim() }

fn Classifier.marked(self) -> Kind? {
  if @typed.is_empty() { return @before }
  word = @word().lower_ascii()
  Kind.all.first_where(kind => kind.name.first_bytes(word.size) == word)
}

fn Classifier.write(edit self, text: Str) {
  initials = "u d f i o U D F I O".words().list()
  for char in text.chars {
    if initials.has(@word()) and initials.has("{char}") { @typed.clear() }
    if char != ' ' or not @typed.is_empty() { @typed.push(char) }
    @last_marked = @marked() else @last_marked
  }
}

fn Classifier.erase(edit self) {
  while @typed.pop() == ' ' {}
  @last_marked = @marked() else @last_marked
}

fn Classifier.move_to(edit self, place: Int) {
  kind = Kind.all.get(place) else @last_marked
  self = Classifier { saved: @saved, before: kind, last_marked: kind }
}

// Returns what the terminal sends for the key.
fn Classifier.press(edit self, key: KindKey) -> Text {
  keys: Text = match key {
    :name(kind, size, is_capital) => {
      start = kind.name.first_bytes(size)
      if is_capital { start.upper_ascii() } else { start }
    }
    :stray(at) => "{keyboard.char_list()[at]}"
    :space => " "
    :erase => backspace
    :up => up
    :down => down
    :home => home
    :end => end

    // Each ends on the kind, in this form if it's refused and otherwise in a new one.
    :save(is_from_note) => (if is_from_note { "\t\r" } else { "\r\r" })
      + if @marked() is not none { "k" } else if is_from_note { "\t" } else { "" }
  }

  match key {
    :name(_, _, _) | :stray(_) | :space => @write(keys)
    :erase => @erase()
    :up => @move_to(Int(@last_marked) - 1)
    :down => @move_to(Int(@last_marked) + 1)
    :home => @move_to(0)
    :end => @move_to(4)
    :save(_) => if @marked() is some(kind) { self = Classifier(kind) }
  }

  keys
}

fn classify_by(start: Kind, keys: [KindKey]) {
  var survey = open_and_explained(), classifier = Classifier(start)
  survey.classify_contact(1, 0, start, "sill")
  var desk = Desk(survey)
  desk.session.resize((50, 12))
  _ = desk.press("k")
  for key in keys {
    screen = desk.press(classifier.press(key))
    expect remarks(desk.app.survey, 1) == [(classifier.saved, "sill")]

    marked = classifier.marked()
    for kind in Kind.all {
      expect screen.contains("(*) {kind.name}") == (marked == kind)
    }

    expect ui.highlighted_text(desk.frame()) == (marked.map(kind => "(*) {kind.name}") else "")
    if key is :save(_) { expect screen.contains("no kind") == (marked is none) }

    // The end of a long word is what has to be in view.
    row = screen.lines().first_where(line => line.starts_with("│ Kind")) else panic("it's hidden")
    expect row.cut('(').0.contains(classifier.word().last_bytes(20))
  }
}

test "only a kind that was moved to or begun is marked, or ever saved" (
  start: Kind,
  keys: KindKeys,
) {
  classify_by(start, keys)
}

// A quick run draws only a few short lists, so this has every kind of key after every other.
test "that holds for any two keys after a word, whether or not it's a kind" {
  words: List<List<KindKey>> = [
    [],
    [:name(:fault, 1, true)],
    [:name(:overturned, 2, false), :stray(23)],
  ]
  keys: List<KindKey> = [
    :name(:depositional, 1, false),
    :name(:unclassified, 12, true),
    :stray(0),
    :space,
    :erase,
    :up,
    :down,
    :home,
    :end,
    :save(false),
    :save(true),
  ]
  word = words[each(0..words.size)]
  for first in keys {
    for second in keys {
      classify_by(:intrusive, word + [first, second, :save(false)])
    }
  }
}

const refusal = "answer yes or no"

test "no, or Esc after any answer, closes the question and changes nothing" {
  keys = each("xno\r", "xn\r", "xNo\r\r", "xyes{escape}")
  desk = desk_on_unit(two_inversions(), each("Od", "Qa"), keys)
  expect desk.app.dialog is none and desk.app.revision == 0
}

test "each question starts with no answer, and says how to give one" {
  var desk = desk_on_unit(two_inversions(), "Qa", "xyes{escape}")
  screen = desk.press("x")
  expect screen.contains("Type yes/no, then Enter") and not screen.contains(refusal)
  expect desk.press("\r").contains("Remove unit Qa from the column?") and desk.app.revision == 0
}

test "yes and Enter removes what was named, and changes nothing else" {
  unit = desk_on_unit(two_inversions(), "Qa", each("xyes\r\r", "xy\r", "xYES\r", "xye \r"))
  expect codes(unit.app.survey) == ["M", "Od", "Q"] and unit.app.dialog is none

  station = desk_after(two_inversions(), "xyes\r\r\r")
  expect recorded(station.app.survey) == ["A: M/Od"] and station.app.dialog is none
}

test "yes doesn't remove a unit that's in use" {
  var desk = desk_on_unit(two_inversions(), "Od")
  expect desk.press("xy\r").contains("Can't remove Od: a contact at station A uses it.")
  expect desk.app.dialog is none and desk.app.revision == 0
}

test "any other word, or none, is refused and stays to be corrected" {
  word = each("", "ok", "yn", "yy", "q", "3", "y es", "yess", "nope")
  var desk = desk_after(two_inversions(), "\tx{word}\r")
  screen = desk.press("")
  expect ["Remove Od over Q from station B?", "Answer     {word}", refusal].all(
    text => screen.contains(text)
  )

  expect desk.app.revision == 0 and desk.app.page is :stations and not desk.session.has_quit()
}

test "Backspace erases the answer's last letter, and the refusal goes" {
  var desk = desk_after(two_inversions(), "\tx{each("yn", "yn\r", "yn \r")}")
  expect not desk.press(each(backspace, ctrl_h)).contains(refusal) and desk.app.revision == 0
  _ = desk.press("\r")
  expect recorded(desk.app.survey) == ["A: M/Od", "B:"]
  expect codes(desk.app.survey) == codes(two_inversions())
}

test "an Esc that runs into the next key doesn't leave a yes for Enter to carry out" {
  key = each("x", "3", "Y", "\r", "\t", down, backspace, escape)
  expect desk_on_unit(two_inversions(), "Qa", "xyes{escape}{key}\r").app.revision == 0
}

test "a pasted answer is read as if it were typed, and still needs Enter" {
  var desk = desk_on_unit(two_inversions(), "Qa", "x{pasted("\u{a0}Yes\r\n")}")
  expect desk.app.dialog is some(:question(_)) and desk.app.revision == 0
  expect desk.press("\r").contains("Removed unit Qa.")
}

test "a question that's taller than the screen scrolls, and leaves the answer in view" {
  var survey = two_inversions()
  survey.amend_station(1, "very ".repeat(120) + "long", survey.stations[1].position)
  var desk = Desk(survey)
  desk.session.resize((50, 12))
  expect desk.press("xnope").contains("Remove station very")
  screen = desk.press("{page_down}{page_down}")
  expect screen.contains("contact?") and screen.contains("Answer     nope")
}

// Each question, the keys that ask it, and the column and the stations after a yes.
table Asked | keys: Text       | left: Str {
  unit      | "2{end}x"        | "M Od Q, A: M/Od, B: Od/Q"
  used_unit | "2{down}x"       | "M Od Q Qa, A: M/Od, B: Od/Q"
  merge     | "2{end}{up}mM\r" | "M Od Qa, A: M/Od, B: Od/M"
  station   | "{up}x"          | "M Od Q Qa, B: Od/Q"
  contact   | "\tx"            | "M Od Q Qa, A: M/Od, B:"
}

// These letters are the answers' own, the pages' keys, and some that only look like an answer's.
const answer_letters = "yesnoYESNOckmxfq123\u{e9}\u{17f}\u{443}\u{5ca9}".char_list()

// The last of these is a click on a tab.
const moves: List<Text> = ["\t", up, down, right, end, page_down, "\x1b[<0;3;1M"]

type AnswerKey = start(is_yes: Bool, u8) | letter(u8) | space | move(u8) | erase | enter | escape
type AnswerKeys = List<AnswerKey> where it.size <= 12

fn answer_text(key: AnswerKey) -> Text {
  match key {
    :start(is_yes, size) => (if is_yes { "yes" } else { "no" }).first_bytes(1 + size % 3)
    :letter(at) => "{answer_letters[at % answer_letters.size]}"
    :space => " "
    :move(at) => moves[at % moves.size]
    :erase => backspace
    :enter => "\r"
    :escape => escape
  }
}

fn outline(app: App) -> Text {
  ([codes(app.survey).join(" ")] + recorded(app.survey)).join(", ")
}

// Presses the keys until a plain reading of them closes the question.
fn answer_by(asked: Asked, keys: [AnswerKey]) {
  var desk = desk_after(two_inversions(), asked.keys), typed = List<Char>()
  desk.session.resize((50, 12))
  was = copy desk.app
  for key in keys {
    screen = desk.press(answer_text(key))
    if key is :start(_, _) | :letter(_) | :space { typed.extend(answer_text(key).char_list()) }
    if key is :erase {
      while typed.pop() == ' ' {}
    }

    word = Text(typed.map(char => "{char}").join("").trim())
    if key is :enter and word.lower_ascii() is "y" | "ye" | "yes" {
      expect desk.app.dialog is none and outline(desk.app) == asked.left
      return
    }

    app = desk.app
    expect app.revision == 0 and not desk.session.has_quit()
    expect (app.page, app.unit, app.station, app.contact)
      == (was.page, was.unit, was.station, was.contact)

    is_canceled = key is :escape or (key is :enter and word.lower_ascii() is "n" | "no")
    expect (app.dialog is none) == is_canceled
    if is_canceled { return }

    if key is :enter { expect screen.contains(refusal) }
    row = screen.lines().first_where(line => line.starts_with("│ Answer")) else panic("it's hidden")
    expect row.contains(word.last_bytes(20))
  }
}

test "only a yes and Enter removes anything, and no other key changes anything" (
  asked: Asked,
  keys: AnswerKeys,
) {
  answer_by(asked, keys + [:enter])
}

// A quick run draws only a few short lists.
test "that holds for every key, on its own and after either answer" {
  asked = each(Asked.all)
  keys = List.filled_by(answer_letters.size, at => AnswerKey.letter(u8(at)))
    + List.filled_by(moves.size, at => AnswerKey.move(u8(at)))
    + [:space, :erase, :enter, :escape]
  for key in keys {
    answer_by(asked, [key, :enter])
    for is_yes in [false, true] { answer_by(asked, [:start(is_yes, 0), key, :enter]) }
  }
}
