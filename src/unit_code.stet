// A unit's symbol on the map.
//
// Text can be spelled in ways that look alike on a screen. A Code allows only one of them, so
// comparing two Codes byte for byte compares what the geologist sees.
import unicode

// Case matters, since a legend may have both "pC" and "PC".
pub type Code = Text where is_code(it)

fn is_code(text: Str) -> Bool {
  not text.is_blank()
    and unicode.trim(text) == text
    and unicode.nfc(text) == text
    and not text.contains("  ")
    and text.chars.all(char => char == ' ' or is_visible(char))
}

fn is_visible(char: Char) -> Bool {
  not (char.is_space() or char.is_unsafe_to_print() or unicode.is_default_ignorable(char))
}

// Returns the code that the text looks like, or none if it looks blank.
pub fn read_code(text: Str) -> Code? {
  claim every code: Code {
    if code == text { result == code }
  }

  Code.of(text) else Code.of(respelled(text))
}

fn respelled(text: Str) -> Text {
  var shown = ""
  for char in text.chars {
    if char.is_space() or is_visible(char) { shown.push_char(char) }
  }

  // This comes last, since what was dropped may have stood between a letter and its accent.
  unicode.nfc(unicode.words(shown).join(" "))
}
