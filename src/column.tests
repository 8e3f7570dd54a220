fn column_of(codes: [Str]) -> Column {
  var column = Column.new()
  for place, code in codes { _ = column.insert(place, Unit { code }) }
  column
}

fn Column.codes(self) -> List<Text> { @order.map(id => Text(@unit(id).code)) }

test "a unit can go at either end of the column, or between two others" {
  var column = column_of(["D"])
  _ = column.insert(0, Unit { code: "O" })
  _ = column.insert(2, Unit { code: "C" })
  _ = column.insert(1, Unit { code: "S" })
  expect column.codes() == ["O", "S", "D", "C"]
}

test "two units can't share a code, but codes that differ in case are different" {
  var column = column_of(["pC", "PC"])
  expect column.insert(0, Unit { code: "pC", name: "Another" }) fails CodeTaken { code: "pC" }
  expect column.rename(column.order[0], Unit { code: "PC" }) fails CodeTaken { code: "PC" }
  expect column.codes() == ["pC", "PC"]
}

test "an id follows its unit through a move and a new name" {
  var column = column_of(["O", "S", "D"])
  id = column.order[0]
  column.swap(0, 2)
  column.rename(id, Unit { code: "O", name: "Durness Limestone" })
  column.rename(id, Unit { code: "Od", name: "Durness Limestone" })
  expect column.codes() == ["D", "S", "Od"] and column.find("Od") == id and column.find("O") is none
}

test "a removed unit's code is free again, but its id isn't" {
  var column = column_of(["O", "S", "D"])
  removed = column.order[0]
  column.remove(0)
  expect column.insert(2, Unit { code: "O" }) != removed
  expect column.codes() == ["S", "D", "O"] and not column.has(removed)
}
