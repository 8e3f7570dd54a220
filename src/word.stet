// One typed word. The spaces around it don't count.
import unicode

// A space is kept after the word, since more letters may follow it.
pub type Word { typed: Text = "" }

pub fn Word.new() -> Word {
  claim result.text() == ""

  Word {}
}

pub fn Word.text(self) -> Str { unicode.trim(@typed) }

pub fn Word.ends_in_space(self) -> Bool { @typed.ends_with(" ") }

pub fn Word.add(edit self, char: Char) {
  if not char.is_space() {
    @typed.push_char(char)
  } else if not @typed.is_empty() {
    @typed.push(' ')
  }
}

// Erases the last letter.
pub fn Word.erase(edit self) {
  text = @text()
  @typed = Text(text[..unicode.grapheme_start(text, text.size - 1)])
}

// True if the word, in either case, is a start of this lowercase name.
pub spec fn begins(word: [u8], name: [u8]) -> Bool {
  word.size <= name.size and every i in 0..word.size { word[i].lower_ascii() == name[i] }
}
