// The stratigraphic column: an area's rock units, from the oldest to the youngest.
import idmap { Id, IdMap }
import unicode
import ./unit_code { Code }

pub data Unit { code: Code, name: Text = "" }

// A unit keeps its id when it's moved or renamed, and no other unit ever gets that id.
pub type UnitId = Id<Unit>

// `order` has the oldest unit first.
pub type Column { pub readonly units: IdMap<Unit>, pub readonly order: List<UnitId> }
  claim every id: UnitId { @units.has(id) == @order.has(id) }
  // A unit has one place in the column.
  claim every j in 0..@order.size {
    every i in 0..j { @order[i] != @order[j] }
  }
  // A code means one unit.
  claim every a in @order {
    every b in @order { a == b or @units.at(a).code != @units.at(b).code }
  }

pub data CodeTaken { code: Text }

pub fn Column.new() -> Column { Column { units: IdMap.new(), order: [] } }

pub fn Column.has(self, id: UnitId) -> Bool { @units.has(id) }

pub fn Column.unit(self, id: UnitId) -> read Unit {
  require @has(id)

  @units.at(id)
}

// Returns how many units are older than this one.
pub fn Column.place_of(self, id: UnitId) -> Size {
  require @has(id)

  claim result < @order.size and @order[result] == id

  @order.find(id) else panic("every unit has a place in the column")
}

// Returns the unit that has exactly this code.
pub fn Column.find(self, code: Str) -> UnitId? {
  claim if result is some(id) { @has(id) and @unit(id).code == code }
  claim if result is none {
    every id in @order { @unit(id).code != code }
  }

  @order.first_where(id => @unit(id).code == code)
}

// Adds a unit that's younger than the first `place` units, and older than the rest.
pub fn Column.insert(edit self, place: Size, take unit: Unit) -> UnitId {
  require place <= @order.size

  claim fails == ((old self).find(old unit.code) is not none)
  claim if fails { identical(self, old self) }
  claim if succeeds {
    @order == (old @order)[..place] + [result] + (old @order)[place..]
  }

  claim if succeeds { @unit(result) == old unit }
  claim every id in old @order { @has(id) and @unit(id) == (old self).unit(id) }

  if @find(unit.code) is not none { fail CodeTaken { code: unit.code } }
  id = @units.add(unit)
  @order.insert(place, id)
  id
}

// Gives a unit another code or name.
pub fn Column.rename(edit self, id: UnitId, take unit: Unit) {
  require @has(id)

  claim fails == ((old self).find(old unit.code) is some(holder) and holder != id)
  claim if fails { identical(self, old self) } else { @unit(id) == old unit }
  claim @order == old @order
  claim every other in @order { other == id or @unit(other) == (old self).unit(other) }

  if @find(unit.code) is some(holder) and holder != id { fail CodeTaken { code: unit.code } }
  @units.at(id) = unit
}

// Exchanges the units at two places.
pub fn Column.swap(edit self, a: Size, b: Size) {
  require a < @order.size and b < @order.size

  claim identical(@units, old @units) and @order.size == old @order.size
  claim @order[a] == (old @order)[b] and @order[b] == (old @order)[a]
  claim every i in 0..@order.size { i == a or i == b or @order[i] == (old @order)[i] }

  @order.swap(a, b)
}

pub fn Column.remove(edit self, place: Size) {
  require place < @order.size

  claim @order == (old @order)[..place] + (old @order)[place + 1..]
  claim every id in @order { @unit(id) == (old self).unit(id) }

  _ = @units.remove(@order[place])
  @order.remove(place)
}

// No two codes differ only in the spaces around them, or in how an accent was typed.
pub proof fn codes_look_different(column: Column, a: UnitId, b: UnitId) {
  require column.has(a) and column.has(b) and a != b

  claim unicode.nfc(unicode.trim(column.unit(a).code))
    != unicode.nfc(unicode.trim(column.unit(b).code))
}
