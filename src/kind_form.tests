// Gives a contact its kind and its note at the keyboard.
import extra/term_ui as ui
import ./desk {
  Desk, backspace, clear_field, ctrl_h, down, end, escape, home, page_down, page_up, pasted, up,
}
import ./samples { assynt, assynt_classified, knockan, legend, open_and_explained, remarks }
import ./survey { Kind }
import ./survey_json

test "k gives the selected contact a kind and a note, from either list" {
  var desk = Desk(assynt())
  screen = desk.press("{up}{up}{up}k")
  expect ["Contact 1 at station A", "On top     M ", "Beneath    Od ", "(*) unclassified"].all(
    text => screen.contains(text)
  )

  expect desk.press("f\r Moine Thrust \r").contains("Recorded M over Od as fault.")
  _ = desk.press("{down}\tk{down}{down}{down}{down}{down}{up}\r\r")
  expect desk.press("{down}{down}{each("", "\t")}k").contains("Contact 3 at station B")
  _ = desk.press("d\rcheck way-up\r")
  expect survey_json.encode(desk.app.survey) == survey_json.encode(assynt_classified())
}

test "the form starts with the kind and the note, and changes them only if it's saved" {
  var desk = Desk(assynt_classified())
  screen = desk.press("{up}{up}{up}k")
  expect screen.contains("(*) fault") and screen.contains("Note       Moine Thrust")
  for keys in ["\r\r", "ki\rxyz{escape}", "ki{escape}", "kqx1\r\r{escape}"] {
    _ = desk.press(keys)
    expect desk.app.dialog is none and remarks(desk.app.survey, 0) == [(:fault, "Moine Thrust")]
  }

  _ = desk.press("ku\r{clear_field}\r")
  expect desk.app.survey.stations[0] == assynt().stations[0]
}

test "a note from a file comes through the form as it was, but for the spaces around it" (
  note: Text,
) {
  var survey = knockan()
  survey.classify_contact(1, 0, :fault, "\u{a0} <{note}\n\t> ")
  var desk = Desk(survey)
  _ = desk.press("ki\r\r")
  expect remarks(desk.app.survey, 1)[0] == (:intrusive, "<{note}\n\t>")
}

test "k says so if there's no contact" {
  var desk = Desk(if each(false, true) { assynt() } else { legend() })
  expect desk.press("k").contains("There's no contact here.")
  expect desk.app.dialog is none and desk.app.revision == 0
}

test "a kind's name chooses that kind, in either case and with spaces around it" {
  var desk = Desk(open_and_explained())
  screen = desk.press("{up}k{each("fault", "Fault", "F", "fault ", " FAULT")}\rMoine Thrust\r")
  expect remarks(desk.app.survey, 0) == [(:fault, "Moine Thrust")]
  expect screen.contains("0 open of 2 inversions at 2 stations")
}

test "each start of each name saves its own kind, and keeps the note" {
  kind = each(Kind.all)
  for size in 1..=kind.name.size {
    var desk = Desk(open_and_explained())
    _ = desk.press("k{kind.name[..size]}\r\r")
    expect desk.app.dialog is none and remarks(desk.app.survey, 1) == [(kind, "sill")]
  }
}

test "a word that's no kind marks none, and is refused from either field" {
  var desk = Desk(open_and_explained())
  keys = each("thrust\r\r", "fualt\r\r", "dike\r\r", "fMoine Thrust\r\r", "thrust\t\r")
  screen = desk.press("k{keys}")
  expect desk.app.dialog is some(:kind(_)) and screen.contains("no kind")
  expect screen.count("( )") == 5 and not ui.highlighted_text(desk.frame()).contains("(")
  _ = desk.press(escape)
  expect desk.app.revision == 0 and remarks(desk.app.survey, 1) == [(:intrusive, "sill")]
}

// Returns the kind that's saved if these keys are pressed on an intrusive contact's kind.
fn kind_saved_by(keys: Str) -> Kind? {
  var desk = Desk(open_and_explained())
  _ = desk.press("k{keys}\r\r")
  if desk.app.revision == 0 { none } else { desk.app.survey.stations[1].contacts[0].kind }
}

test "one first letter replaces another, and the arrows still choose" {
  for (keys, kind) in [
    ("fi", Kind.intrusive),
    ("ff", :fault),
    ("fover", :overturned),
    (" f I", :intrusive),
    ("{down}{down}", :fault),
  ] {
    var desk = Desk(open_and_explained())
    _ = desk.press("{up}k{keys}\r\r")
    expect remarks(desk.app.survey, 0) == [(kind, "")]
  }
}

test "Backspace erases the word's last letter, and with none left the kind is as it was" {
  expect kind_saved_by("faulr{each(backspace, ctrl_h, " {backspace}")}") == :fault
  expect kind_saved_by("fe\u{301}{backspace}") == :fault
  expect kind_saved_by("dy{backspace}{backspace}") == :intrusive
  expect kind_saved_by("{down}fd{backspace}{backspace}") == :overturned
}

test "Up or Down drops the word, and moves on from the kind that was last marked" {
  expect kind_saved_by("thrust{down}") == :overturned
  expect kind_saved_by("fx{up}") == :depositional
  expect kind_saved_by("ux{up}") == :unclassified
}

test "the page keys, the wheel and a click drop the word too" {
  expect kind_saved_by("thrust{page_up}") == :unclassified
  expect kind_saved_by("thrust{page_down}") == :overturned

  // The mouse is on the row for a fault.
  for (button, kind) in [(64, Kind.fault), (65, :overturned), (0, :fault)] {
    expect kind_saved_by("thrust\x1b[<{button};32;13M") == kind
  }
}

test "a paste is read as if it were typed" {
  expect kind_saved_by(pasted("\u{a0}Fault\r\n")) == :fault
  expect kind_saved_by(pasted(each("thrust", "fa\rult"))) is none
}

test "a refusal goes when the word is corrected, and the note is kept" {
  var desk = Desk(open_and_explained())
  expect desk.press("kfaulr\t 2\r").contains("no kind")
  expect not desk.press("\t{backspace}").contains("no kind")
  _ = desk.press("\r\r")
  expect remarks(desk.app.survey, 1) == [(:fault, "sill 2")]
}

type Letters = Int where 1 <= it <= 12
type Keyboard = Int where 0 <= it < 32

const keyboard = "abcdefghijklmnopqrstuvwxyz1-?\u{e9}\u{130}\u{5ca9}"

type KindKey =
  | name(Kind, Letters, is_capital: Bool)
  | stray(Keyboard)
  | space
  | erase
  | up
  | down
  | home
  | end
  | save(is_from_note: Bool)

type KindKeys = List<KindKey> where it.size <= 20

// What a person at the form has done so far. `typed` never starts with a space.
data Classifier { saved: Kind, before: Kind, last_marked: Kind, typed: List<Char> = [] }

fn Classifier.new(saved: Kind) -> Classifier {
  Classifier { saved, before: saved, last_marked: saved }
}

fn Classifier.word(self) -> Text { @typed.map(char => "{char}").join("").trim() }

fn Classifier.marked(self) -> Kind? {
  if @typed.is_empty() { return @before }
  word = @word().lower_ascii()
  Kind.all.first_where(kind => kind.name.first_bytes(word.size) == word)
}

fn Classifier.write(edit self, text: Str) {
  initials = "u d f i o U D F I O".words().list()
  for char in text.chars {
    if initials.has(@word()) and initials.has("{char}") { @typed.clear() }
    if char != ' ' or not @typed.is_empty() { @typed.push(char) }
    @last_marked = @marked() else @last_marked
  }
}

fn Classifier.erase(edit self) {
  while @typed.pop() == ' ' {}
  @last_marked = @marked() else @last_marked
}

fn Classifier.move_to(edit self, place: Int) {
  kind = Kind.all.get(place) else @last_marked
  self = Classifier { saved: @saved, before: kind, last_marked: kind }
}

// Returns what the terminal sends for the key.
fn Classifier.press(edit self, key: KindKey) -> Text {
  keys: Text = match key {
    :name(kind, size, is_capital) => {
      start = kind.name.first_bytes(size)
      if is_capital { start.upper_ascii() } else { start }
    }
    :stray(at) => "{keyboard.char_list()[at]}"
    :space => " "
    :erase => backspace
    :up => up
    :down => down
    :home => home
    :end => end

    // Each ends on the kind, in this form if it's refused and otherwise in a new one.
    :save(is_from_note) => (if is_from_note { "\t\r" } else { "\r\r" })
      + if @marked() is not none { "k" } else if is_from_note { "\t" } else { "" }
  }

  match key {
    :name(_, _, _) | :stray(_) | :space => @write(keys)
    :erase => @erase()
    :up => @move_to(Int(@last_marked) - 1)
    :down => @move_to(Int(@last_marked) + 1)
    :home => @move_to(0)
    :end => @move_to(4)
    :save(_) => if @marked() is some(kind) { self = Classifier(kind) }
  }

  keys
}

fn classify_by(start: Kind, keys: [KindKey]) {
  var survey = open_and_explained(), classifier = Classifier(start)
  survey.classify_contact(1, 0, start, "sill")
  var desk = Desk(survey)
  desk.session.resize((50, 12))
  _ = desk.press("k")
  for key in keys {
    screen = desk.press(classifier.press(key))
    expect remarks(desk.app.survey, 1) == [(classifier.saved, "sill")]

    marked = classifier.marked()
    for kind in Kind.all {
      expect screen.contains("(*) {kind.name}") == (marked == kind)
    }

    expect ui.highlighted_text(desk.frame()) == (marked.map(kind => "(*) {kind.name}") else "")
    if key is :save(_) { expect screen.contains("no kind") == (marked is none) }

    // The end of a long word is what has to be in view.
    row = screen.lines().first_where(line => line.starts_with("│ Kind")) else panic("it's hidden")
    expect row.cut('(').0.contains(classifier.word().last_bytes(20))
  }
}

test "only a kind that was moved to or begun is marked, or ever saved" (
  start: Kind,
  keys: KindKeys,
) {
  classify_by(start, keys)
}

// A quick run draws only a few short lists, so this has every kind of key after every other.
test "after any word, any two keys mark and save only a kind that was moved to or begun" {
  words: List<List<KindKey>> = [
    [],
    [:name(:fault, 1, true)],
    [:name(:overturned, 2, false), :stray(23)],
  ]
  keys: List<KindKey> = [
    :name(:depositional, 1, false),
    :name(:unclassified, 12, true),
    :stray(0),
    :space,
    :erase,
    :up,
    :down,
    :home,
    :end,
    :save(false),
    :save(true),
  ]
  word = words[each(0..words.size)]
  for first in keys {
    for second in keys {
      classify_by(:intrusive, word + [first, second, :save(false)])
    }
  }
}
