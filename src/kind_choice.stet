// Choosing a contact's kind, by typing the start of its name or by moving to it.
import ./survey { Kind }
import ./word { Word, begins }

// `untyped` is the kind while there's no word: the contact's own, or the last that was moved to.
pub type KindChoice { pub readonly typed: Word, untyped: Kind, last_marked: Kind }
  claim @marked() is none or @marked() == @last_marked

// Starts from this kind, with nothing typed.
pub fn KindChoice.new(kind: Kind) -> KindChoice {
  claim result.word() == "" and result.marked() == kind

  KindChoice { typed: Word(), untyped: kind, last_marked: kind }
}

pub fn KindChoice.word(self) -> Str { @typed.text() }

// Returns none if the word is no kind.
pub fn KindChoice.marked(self) -> Kind? {
  // A word marks a kind exactly when it's a start of that kind's name, so it never marks another.
  claim every kind: Kind {
    (result == kind) == if @word() == "" { kind == @untyped } else { begins(@word(), kind.name) }
  }

  marked_by(@word(), @untyped)
}

pub fn KindChoice.add(edit self, char: Char) {
  claim @untyped == old @untyped and @last_marked == (@marked() else old @last_marked)

  // No name's second letter is another's first, so this never gets in the way of typing one.
  var typed = if is_initial(@word()) and is_initial("{char}") { Word() } else { @typed }
  typed.add(char)
  @retype(typed)
}

// Erases the word's last letter.
pub fn KindChoice.erase(edit self) {
  claim @untyped == old @untyped and @last_marked == (@marked() else old @last_marked)

  var typed = @typed
  typed.erase()
  @retype(typed)
}

// Drops the word, and moves on from the kind that was last marked, unless that's at the end.
pub fn KindChoice.move_by(edit self, step: i8) {
  spec goal = Int(old @last_marked) + step
  claim @word() == "" and @marked() == @untyped
  claim if 0 <= goal < Kind.all.size { Int(@untyped) == goal } else { @untyped == old @last_marked }

  self = KindChoice(Kind.all.get(Int(@last_marked) + step) else @last_marked)
}

fn KindChoice.retype(edit self, take typed: Word) {
  if marked_by(typed.text(), @untyped) is some(kind) { @last_marked = kind }
  @typed = typed
}

fn marked_by(word: Str, untyped: Kind) -> Kind? {
  if word.is_empty() { untyped } else { kind_begun_by(word) }
}

fn kind_begun_by(word: Str) -> Kind? {
  start = word.lower_ascii()
  Kind.all.first_where(kind => kind.name.starts_with(start))
}

fn is_initial(word: Str) -> Bool { word.size == 1 and kind_begun_by(word) is not none }
