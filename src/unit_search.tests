import ./samples { legend, shared_words }

fn found(column: Column, typed: Str) -> List<Text> {
  matches(column, typed).map(id => Text(column.unit(id).code))
}

fn column_of(units: [(Str, Str)]) -> Column {
  var column = Column.new()
  for place, (code, name) in units { _ = column.insert(place, Unit { code, name }) }
  column
}

test "a few letters of a code or a name find the unit, in any case" {
  column = legend().column
  expect found(column, each("fuc", "FUC", "fcd", "beds fu", "cf")) == ["Cf"]
  expect found(column, "lime")[0] == "Od" and found(column, "sand")[0] == "T"
  expect found(column, "basalt dyke").is_empty() and found(Column.new(), "a").is_empty()
}

test "with nothing typed, the whole column is offered in order" {
  expect found(legend().column, each("", " ")) == ["L", "M", "T", "Cq", "Cf", "Od"]
}

test "a whole code beats a closer name, and its own case beats another" {
  column = column_of([("Jms", ""), ("Jm", "Morrison Formation"), ("JM", "Main Granite")])
  expect found(column, each("Jm", "Jm ")) == ["Jm", "JM", "Jms"]
  expect found(column, "JM") == ["JM", "Jm", "Jms"]
  expect found(column, "jm")[2] == "Jms"
}

test "a whole code comes first however its accent is typed" {
  column = column_of([("es", ""), ("e", ""), ("\u{c9}", ""), ("\u{e9}", "")])
  expect found(column, each("\u{e9}", "e\u{301}", " e\u{301}\u{a0}"))[0] == "\u{e9}"
}

test "a whole name comes first, then a start, and then the start of a later word" {
  column = shared_words().column
  expect found(column, "sha") == ["Cs", "Cl"] and found(column, "gran") == ["Ga", "Gn"]
  expect found(column, "mudstone and") == ["Ms", "Sm"]
  expect found(column, "unit u") == ["K2", "K1"] and found(column, "BED  b ") == ["J2", "J1"]
  expect found(column, "lsh") == ["Cl"] and found(column, "C") == ["Cs", "Cb", "Cl"]
}

test "a whole name beats a longer one, but not a whole code" {
  var column = shared_words().column
  _ = column.insert(0, Unit { code: "Cx", name: "Shale and coal" })
  _ = column.insert(0, Unit { code: "Basalt", name: "Flood lava" })
  expect found(column, "shale") == ["Cs", "Cx", "Cl"]
  expect found(column, "basalt") == ["Basalt", "Cb"]
}

test "a whole name comes first even if its marks are out of order" {
  name = "a\u{1d16d}\u{1d165}"
  expect found(column_of([("1", "{unicode.nfc(name)}s"), ("2", name)]), name) == ["2", "1"]
}

test "a lone accent lists the column in order, whether or not its units have names" {
  expect found(column_of([("a", "Shale"), ("b", "")]), "\u{301}") == ["a", "b"]
}

test "accents needn't be typed" {
  expect found(column_of([("a", "Marnes"), ("b", "Grès d'Annot")]), "gres") == ["b"]
}

test "a letter that stands for two is found by those two, and finds them" {
  column = column_of([("a", "Weißjura"), ("b", "WEISSJURA"), ("c", "Welded Tu\u{fb00}")])
  expect found(column, each("WEISS", "weiß")).sorted() == ["a", "b"]
  expect found(column, "tuff") == ["c"]
}

test "the letters that matched are marked, in and after one that stands for two" {
  expect matched_offsets("Weißjura", "ssj") == [3, 5]
  expect matched_offsets("\u{fb02}ysch", "fly") == [0, 3]
  expect matched_offsets("Grès", "res") == [1, 2, 4] and matched_offsets("Grès", "x").is_empty()
}

test "any kind of space separates two words" {
  expect found(legend().column, "beds{each("\u{a0}", "\u{3000}")}fu") == ["Cf"]
}

// Every letter that has a case, and every space, is in one of these planes.
fn chars_where(is_wanted: fn(Char) -> Bool) -> List<Char> {
  var chars = List<Char>()
  for number in 0..0x20000 {
    if Char.of(u32(number)) is some(char) and is_wanted(char) { chars.push(char) }
  }

  chars
}

fn in_every_case(char: Char) -> List<Text> {
  text = "{char}"
  [text, unicode.upper(text), unicode.lower(text), unicode.fold_full(text)]
}

test "every letter of a name is found in every case" {
  for char in chars_where(it => in_every_case(it).any(spelling => spelling != "{it}")) {
    for name in in_every_case(char) {
      column = column_of([("1", "2{name}3"), ("4", "23")])
      for typed in in_every_case(char) {
        expect (name, typed, found(column, "2{typed}3").first()) == (name, typed, "1")
      }
    }
  }
}

test "a name is found however its accents are stored and typed" {
  for char in chars_where(it => unicode.nfd("{it}") != "{it}") {
    spellings: List<Text> = ["{char}", unicode.nfd("{char}")]
    for name in spellings {
      column = column_of([("1", "2{name}3")])
      for typed in spellings { expect (char, found(column, "2{typed}3")) == (char, ["1"]) }
    }
  }
}

test "no space or invisible character that's typed hides a unit" {
  column = legend().column
  for char in chars_where(it => it.is_space() or unicode.is_default_ignorable(it)) {
    expect (char, found(column, "{char}fuc{char}beds{char}")) == (char, ["Cf"])
  }
}

test "every unit is found by its name, and only once" (name: Text) {
  column = column_of([("a", name), ("b", "Shale")])
  expect found(column, name).count(code => code == "a") == 1
}

fn finds(typed: Str, name: Str) -> Bool { query(typed).score(spelled_out(name)) is not none }

test "plain text ignores just what the search does" {
  first = each(0..8) * 0x4000
  for char in chars_where(it => first <= Int(it) < first + 0x4000) {
    if unicode.category(char) is :unassigned | :private_use { continue }
    (text, letters) = ("{char}", plain("{char}"))
    expect (char, letters.is_empty()) == (char, not is_search(text))
    expect (char, finds(letters, text), finds(text, letters)) == (char, true, true)
  }
}

test "every letter that a plain one finds reads as that one" {
  letters = chars_where(it => unicode.script(it) is :latin)
  for typed in "abcdefghijklmnopqrstuvwxyz".chars {
    for char in letters.filter(it => finds("{typed}", "{it}")) {
      expect (char, plain("{char}").contains("{typed}")) == (char, true)
    }
  }
}

// A piece of a code or a name, as it reads and in another spelling.
table Piece | reading: Str | respelled: Str {
  bed       | "bed"        | "B\u{e9}d"
  b         | "b"          | "B"
  a         | "a"          | "A\u{30a}"
  os        | "oss"        | "\u{d8}\u{df}"
  rock      | "\u{5ca9}"   | "\u{5ca9}\u{ad}"
  one       | "1"          | "\u{200b}1"
  space     | " "          | "\u{a0} "
  slash     | "/"          | "/"
}

type Pieces = List<(Piece, Bool)> where it.size <= 5
type Legend = List<(Pieces, Pieces)> where it.size <= 12

fn spelling(pieces: [(Piece, Bool)]) -> Text {
  pieces
    .map(((piece, is_respelled)) => if is_respelled { piece.respelled } else { piece.reading })
    .join("")
}

fn reading(pieces: [(Piece, Bool)]) -> Text {
  pieces.map(((piece, _)) => piece.reading).join("").words().list().join(" ")
}

// A column, and how each unit's code and name read.
data Model { column: Column, readings: Map<Text, (Text, Text)> }

fn model_of(units: [(Pieces, Pieces)]) -> Model {
  var column = Column.new(), readings = Map<Text, (Text, Text)>()
  for (code_pieces, name) in units {
    code = read_code(spelling(code_pieces)) else continue
    if readings.has(code) { continue }
    _ = column.insert(0, Unit { code, name: spelling(name) })
    readings[code] = (reading(code_pieces), reading(name))
  }

  Model { column, readings }
}

// Numbers the groups in the order that README.md gives them.
fn Model.group(self, code: Str, typed: [(Piece, Bool)]) -> Int {
  typed_code = read_code(spelling(typed)) else return 0
  (code_reading, name) = @readings.get(code) else panic("there's no unit {code}")
  wanted = reading(typed)
  if code == typed_code { return 1 }
  if unicode.fold_full(code) == unicode.fold_full(typed_code) { return 2 }
  if name == wanted { return 3 }
  if code_reading.starts_with(wanted) or name.starts_with(wanted) { return 4 }
  if name.contains(" {wanted}") or name.contains("/{wanted}") { 5 } else { 6 }
}

fn Model.expect_groups(self, typed: [(Piece, Bool)]) {
  units = @column.order.map(id => @column.unit(id))
  lines = units.map(unit => spelled_out(legend_line(unit)))
  text = spelling(typed)
  closest = query(text).best_match_indexes(lines, lines.size).map(at => Text(units[at].code))
  var expected = List<Text>()
  for group in 0..=6 {
    expected.append(closest.filter(code => @group(code, typed) == group))
  }

  expect (text, found(@column, text)) == (text, expected)
}

test "the fuzzy matches are listed in their groups, with the closest first in each" (
  units: Legend,
  typed: Pieces,
) {
  model = model_of(units)
  model.expect_groups(typed)

  // Drawn text seldom fits a unit well, so this types every part of each name, spelled another way.
  for (_, name) in units {
    respelled = name.map(((piece, is_respelled)) => (piece, not is_respelled))
    for end in 1..=name.size {
      for start in 0..end { model.expect_groups(respelled[start..end]) }
    }
  }
}

// A quick run draws only a few short legends.
test "the matches for any two pieces are in their groups, in a legend with every name of three" {
  is_respelled = each(false, true)
  var units = List<(Pieces, Pieces)>()
  for a in Piece.all {
    for b in Piece.all {
      for c in Piece.all {
        name: Pieces = [(a, is_respelled), (b, not is_respelled), (c, is_respelled)]
        units.push(([(c, false), (a, true), (b, is_respelled)], name))
      }
    }
  }

  model = model_of(units)
  for a in Piece.all {
    for b in Piece.all {
      model.expect_groups([(a, not is_respelled), (b, is_respelled)])
    }
  }
}
