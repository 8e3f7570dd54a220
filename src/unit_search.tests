import ./samples { legend }

fn found(column: Column, typed: Str) -> List<Text> {
  matches(column, typed).map(id => Text(column.unit(id).code))
}

fn column_of(units: [(Str, Str)]) -> Column {
  var column = Column.new()
  for place, (code, name) in units { _ = column.insert(place, Unit { code, name }) }
  column
}

test "a few letters of a code or a name find the unit, in any case" {
  column = legend().column
  expect found(column, each("fuc", "FUC", "fcd", "beds fu", "cf")) == ["Cf"]
  expect found(column, "lime")[0] == "Od" and found(column, "sand")[0] == "T"
  expect found(column, "basalt dyke").is_empty() and found(Column.new(), "a").is_empty()
}

test "with nothing typed, the whole column is offered in order" {
  expect found(legend().column, each("", " ")) == ["L", "M", "T", "Cq", "Cf", "Od"]
}

test "a whole code beats a closer name, and its own case beats another" {
  column = column_of([("Jms", ""), ("Jm", "Morrison Formation"), ("JM", "Main Granite")])
  expect found(column, each("Jm", "Jm ")) == ["Jm", "JM", "Jms"]
  expect found(column, "JM") == ["JM", "Jm", "Jms"]
  expect found(column, "jm")[2] == "Jms"
}

test "a whole code comes first however its accent is typed" {
  column = column_of([("es", ""), ("e", ""), ("\u{c9}", ""), ("\u{e9}", "")])
  expect found(column, each("\u{e9}", "e\u{301}", " e\u{301}\u{a0}"))[0] == "\u{e9}"
}

test "accents needn't be typed" {
  expect found(column_of([("a", "Marnes"), ("b", "Grès d'Annot")]), "gres") == ["b"]
}

test "a letter that stands for two is found by those two, and finds them" {
  column = column_of([("a", "Weißjura"), ("b", "WEISSJURA"), ("c", "Welded Tu\u{fb00}")])
  expect found(column, each("WEISS", "weiß")).sorted() == ["a", "b"]
  expect found(column, "tuff") == ["c"]
}

test "any kind of space separates two words" {
  expect found(legend().column, "beds{each("\u{a0}", "\u{3000}")}fu") == ["Cf"]
}

test "every unit is found by its name, and only once" (name: Text) {
  column = column_of([("a", name), ("b", "Shale")])
  expect found(column, name).count(code => code == "a") == 1
}
