// Finds units from a few letters of their codes or names.
//
// The fuzzy search says which units match and how closely, and each match's Group then says where
// it's listed. Text is simplified in three ways for that:
// - `spelled_out` is for the fuzzy search, which ignores case and accents by itself. Legend lines
//   go through it, and so does what's typed, in `query`.
// - `unicode.name_key` is for a whole code in another case. Accents still count.
// - `plain` is for the groups after that. It drops just what the fuzzy search ignores, so that
//   texts can be compared directly.
import unicode
import extra/fuzzy
import ./column { Column, Unit, UnitId }
import ./unit_code { Code, read_code }

// How a unit fits what's typed. Matches are listed in this order, which README.md gives too.
type Group =
  | exact_code
  | code_in_another_case
  | whole_name
  | start       // of the code or the name
  | later_word  // of the name
  | rest

// What's typed, as a code, as that code's `name_key`, and as plain text.
data Wanted { code: Code, key: Text, plain: Text }

// The text that's searched, and that's shown for a match.
pub fn legend_line(unit: Unit) -> Text { "{unit.code.pad_end(4)} {unit.name}" }

// Returns the units whose legend lines have the typed letters in order, along with a unit whose
// whole code or name was typed. They're listed by group, with the closest first in each. If nothing
// is typed, that's the whole column in its own order.
pub fn matches(column: Column, typed: Str) -> List<UnitId> {
  claim every id in result { column.has(id) }

  // A unit's whole code always picks that unit, however it's spelled.
  claim every id in column.order {
    if column.unit(id).code == typed or read_code(typed) == column.unit(id).code {
      result.first() == id
    }
  }

  // So does its whole name, unless that could mean another unit.
  claim every id in column.order {
    if names_only(column, typed, id) { result.first() == id }
  }

  found = closest_first(column, typed)
  code = read_code(typed) else return found
  wanted = Wanted { code, key: unicode.name_key(code), plain: plain(typed) }
  by_group(column, wanted, with_whole_matches(column, wanted, found))
}

// Adds the unit that has the exact code, and the oldest that has the whole name, if they're
// missing. The fuzzy search can miss text whose marks are stored in an unusual order.
fn with_whole_matches(column: Column, wanted: Wanted, take found: List<UnitId>) -> List<UnitId> {
  proved require every id in found { column.has(id) }

  claim every id in result { column.has(id) }
  claim every id in column.order {
    if column.unit(id).code == wanted.code { result.has(id) }
  }

  claim every id in column.order {
    if is_named(column.unit(id), wanted.plain) {
      any other in result { is_named(column.unit(other), wanted.plain) }
    }
  }

  if column.find(wanted.code) is some(id) { found.push_unique(id) }
  if column.order.first_where(id => is_named(column.unit(id), wanted.plain)) is some(id) {
    found.push_unique(id)
  }

  found
}

// A fuzzy score can't tell the code Jm from the start of Jms, or the name Bed B from Bed A. The
// sort is stable, so the closest stays first in each group.
fn by_group(column: Column, wanted: Wanted, take found: List<UnitId>) -> List<UnitId> {
  proved require every id in found { column.has(id) }

  claim every id in result { column.has(id) }
  claim every id in old found {
    result.first() is some(first)
      and Int(group(column.unit(first), wanted)) <= Int(group(column.unit(id), wanted))
  }

  found.sort_by(id => Int(group(column.unit(id), wanted)))
  found
}

fn group(unit: Unit, wanted: Wanted) -> Group {
  claim (result is :exact_code) == (unit.code == wanted.code)
  claim result is :exact_code
    or (result is :code_in_another_case) == (unicode.name_key(unit.code) == wanted.key)
  claim result is :exact_code | :code_in_another_case
    or (result is :whole_name) == is_named(unit, wanted.plain)

  if unit.code == wanted.code { return :exact_code }
  if unicode.name_key(unit.code) == wanted.key { return :code_in_another_case }
  if is_named(unit, wanted.plain) { return :whole_name }

  name = plain(unit.name)
  if plain(unit.code).starts_with(wanted.plain) or name.starts_with(wanted.plain) { return :start }
  if has_later_word(name, wanted.plain) { :later_word } else { :rest }
}

fn closest_first(column: Column, typed: Str) -> List<UnitId> {
  claim every id in result { column.has(id) }

  lines = column.order.map(id => spelled_out(legend_line(column.unit(id))))
  query(typed).best_match_indexes(lines, lines.size).map(at => column.order[at])
}

// A lone accent has no plain text, but doesn't name the units that have no name.
fn is_named(unit: Unit, wanted: Str) -> Bool { wanted != "" and plain(unit.name) == wanted }

// True if `wanted` comes right after a character that's no letter or digit.
fn has_later_word(name: Str, wanted: Str) -> Bool {
  unicode.char_indices(name).any(((at, char)) => {
    not (unicode.is_letter(char) or unicode.is_digit(char))
      and name[at + char.utf8_size()..].starts_with(wanted)
  })
}

// True if the text reads as this unit's name, and as no other unit's name or code.
spec fn names_only(column: Column, typed: Str, id: UnitId) -> Bool {
  code = read_code(typed) else return false
  plain(typed) != ""
    and column.units.get(id) is some(named)
    and plain(named.name) == plain(typed)
    and every other in column.order {
      other == id
        or (column.units.get(other) is some(unit)
          and plain(unit.name) != plain(typed)
          and unicode.name_key(unit.code) != unicode.name_key(code))
    }
}

// False if the text has nothing to search by. That includes a lone accent, which the search
// ignores.
pub fn is_search(typed: Str) -> Bool {
  read_code(typed) is not none and query(typed).score("") is none
}

// Returns the byte offsets of the letters in `line` that matched.
pub fn matched_offsets(line: Str, typed: Str) -> List<Size> {
  matched = query(typed).match_offsets(spelled_out(line))
  var offsets = List<Size>(), start = 0
  for (at, char) in unicode.char_indices(line) {
    end = start + letters_of(char).size
    if matched.any(offset => start <= offset < end) { offsets.push(at) }
    start = end
  }

  offsets
}

// What's typed is read like a code, so any space separates words and invisible characters go.
// A capital would make the search case-sensitive, and Caps Lock shouldn't hide a unit.
fn query(typed: Str) -> fuzzy.Query {
  words: Text = read_code(typed) else ""
  fuzzy.query(unicode.lower(spelled_out(words)))
}

// The fuzzy search compares one letter with one letter, so it has to be given ß as ss.
fn spelled_out(text: Str) -> Text { text.chars.map(letters_of).join("") }

// Greek's small iota below a letter is written like an accent, but its capital is a whole letter.
const iota_below: Char = '\u{345}'

// Other letters keep their case, since a capital helps to rank a match.
fn letters_of(char: Char) -> Text {
  folded = unicode.fold_full("{char}")
  if folded.char_count() > 1 or char == iota_below { folded } else { "{char}" }
}

// Returns the text without all that the search ignores, and with one space between its words.
// `text_search.fold` would ignore more than the search does, such as a curly apostrophe.
fn plain(text: Str) -> Text {
  visible: Text = read_code(text) else ""
  var letters = ""
  for char in unicode.fold_full(unicode.nfd(visible)).chars {
    if unicode.category(char) is not :nonspacing_mark { letters.push_char(base_letter(char)) }
  }

  unicode.words(letters).join(" ")
}

// The search takes these for accented letters too, though Unicode doesn't.
table base_letter(char: Char) -> Char {
  'đ'  => 'd'
  'ħ'  => 'h'
  'ı'  => 'i'
  'ł'  => 'l'
  'ø'  => 'o'
  'ŧ'  => 't'
  else => char
}
