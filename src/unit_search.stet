// Finds units from a few letters of their codes or names.
import unicode
import extra/fuzzy
import ./column { Column, Unit, UnitId }
import ./unit_code { read_code }

// The text that's searched, and that's shown for a match.
pub fn legend_line(unit: Unit) -> Text { "{unit.code.pad_end(4)} {unit.name}" }

// Returns the units whose legend lines have the typed letters in order, grouped by how they fit and
// with the closest first in each group. If nothing is typed, that's the whole column.
pub fn matches(column: Column, typed: Str) -> List<UnitId> {
  claim every id in result { column.has(id) }

  // A unit's whole code always picks that unit, however it's spelled.
  claim every id in column.order {
    if column.unit(id).code == typed or read_code(typed) == column.unit(id).code {
      result.first() == id
    }
  }

  // So does its whole name, unless that could mean another unit.
  claim every id in column.order {
    if names_only(column, typed, id) { result.first() == id }
  }

  var found = closest_first(column, typed)
  code = read_code(typed) else return found
  (key, wanted) = (unicode.name_key(code), plain(typed))

  // The fuzzy search can miss a whole name whose marks are stored in an unusual order.
  if column.order.first_where(id => is_named(column.unit(id), wanted)) is some(named) {
    found.push_unique(named)
  }

  // A fuzzy score can't tell the code Jm from the start of Jms, or the name Bed B from Bed A.
  found.sort_by(id => Int(fit(column.unit(id), key, wanted)))
  prove every id in column.order {
    if names_only(column, typed, id) { found.has(id) }
  }

  prove every id in found {
    fit(column.unit(found[0]), key, wanted) is :whole_code | :whole_name
      or not is_named(column.unit(id), wanted)
  }

  exact = column.find(code) else return found
  [exact] + found.filter(id => id != exact)
}

fn closest_first(column: Column, typed: Str) -> List<UnitId> {
  claim every id in result { column.has(id) }

  lines = column.order.map(id => spelled_out(legend_line(column.unit(id))))
  query(typed).best_match_indexes(lines, lines.size).map(at => column.order[at])
}

// How a unit fits what's typed, from the best to the worst.
type Fit = whole_code | whole_name | start | later_word | scattered

// `key` is the typed text's `name_key`, and `wanted` is its plain text.
fn fit(unit: Unit, key: Str, wanted: Str) -> Fit {
  claim (result is :whole_code) == (unicode.name_key(unit.code) == key)
  claim result is :whole_code or (result is :whole_name) == is_named(unit, wanted)

  if unicode.name_key(unit.code) == key { return :whole_code }
  if is_named(unit, wanted) { return :whole_name }

  name = plain(unit.name)
  if plain(unit.code).starts_with(wanted) or name.starts_with(wanted) { return :start }
  if has_later_word(name, wanted) { :later_word } else { :scattered }
}

// A lone accent has no plain text, but doesn't name the units that have no name.
fn is_named(unit: Unit, wanted: Str) -> Bool { wanted != "" and plain(unit.name) == wanted }

// True if `wanted` comes right after a character that's no letter or digit.
fn has_later_word(name: Str, wanted: Str) -> Bool {
  unicode.char_indices(name).any(((at, char)) => {
    not (unicode.is_letter(char) or unicode.is_digit(char))
      and name[at + char.utf8_size()..].starts_with(wanted)
  })
}

// True if the text reads as this unit's name, and as no other unit's name or code.
spec fn names_only(column: Column, typed: Str, id: UnitId) -> Bool {
  code = read_code(typed) else return false
  plain(typed) != ""
    and column.units.get(id) is some(named)
    and plain(named.name) == plain(typed)
    and every other in column.order {
      other == id
        or (column.units.get(other) is some(unit)
          and plain(unit.name) != plain(typed)
          and unicode.name_key(unit.code) != unicode.name_key(code))
    }
}

// False if the text has nothing to search by. That includes a lone accent, which the search
// ignores.
pub fn is_search(typed: Str) -> Bool {
  read_code(typed) is not none and query(typed).score("") is none
}

// Returns the byte offsets of the letters in `line` that matched.
pub fn matched_offsets(line: Str, typed: Str) -> List<Size> {
  matched = query(typed).match_offsets(spelled_out(line))
  var offsets = List<Size>(), start = 0
  for (at, char) in unicode.char_indices(line) {
    end = start + letters_of(char).size
    if matched.any(offset => start <= offset < end) { offsets.push(at) }
    start = end
  }

  offsets
}

// What's typed is read like a code, so any space separates words and invisible characters go.
// A capital would make the search case-sensitive, and Caps Lock shouldn't hide a unit.
fn query(typed: Str) -> fuzzy.Query {
  words: Text = read_code(typed) else ""
  fuzzy.query(unicode.lower(spelled_out(words)))
}

// The fuzzy search compares one letter with one letter, so it has to be given ß as ss.
fn spelled_out(text: Str) -> Text { text.chars.map(letters_of).join("") }

// Greek's small iota below a letter is written like an accent, but its capital is a whole letter.
const iota_below: Char = '\u{345}'

// Other letters keep their case, since a capital helps to rank a match.
fn letters_of(char: Char) -> Text {
  folded = unicode.fold_full("{char}")
  if folded.char_count() > 1 or char == iota_below { folded } else { "{char}" }
}

// Returns the text without all that the search ignores, and with one space between its words.
// `text_search.fold` would ignore more than the search does, such as a curly apostrophe.
fn plain(text: Str) -> Text {
  visible: Text = read_code(text) else ""
  var letters = ""
  for char in unicode.fold_full(unicode.nfd(visible)).chars {
    if unicode.category(char) is not :nonspacing_mark { letters.push_char(base_letter(char)) }
  }

  unicode.words(letters).join(" ")
}

// The search takes these for accented letters too, though Unicode doesn't.
table base_letter(char: Char) -> Char {
  'đ'  => 'd'
  'ħ'  => 'h'
  'ı'  => 'i'
  'ł'  => 'l'
  'ø'  => 'o'
  'ŧ'  => 't'
  else => char
}
