// All that's been recorded in one area: its column, its stations and the contacts at each.
import ./column { Column, Unit, UnitId }
import ./position { Position }

pub type StationName = Text where not it.is_blank(), "can't be blank"

// `upper` was seen lying on top of `lower`.
pub data Contact { upper: UnitId, lower: UnitId }

pub data Station { name: StationName, position: Position, contacts: List<Contact> = [] }

pub type Survey { pub readonly column: Column, pub readonly stations: List<Station> }
  // Every contact names two units that are in the column, and the two are different.
  claim every station in @stations {
    every contact in station.contacts {
      @column.order.has(contact.upper)
        and @column.order.has(contact.lower)
        and contact.upper != contact.lower
    }
  }

// `station` is the name of the first station that has a contact with the unit.
pub data UnitInUse { code: Text, station: Text }

pub data SameUnit {}

pub fn Survey.new() -> Survey { Survey { column: Column.new(), stations: [] } }

pub fn Contact.names(self, unit: UnitId) -> Bool { @upper == unit or @lower == unit }

// Adds a unit that's younger than the first `place` units, and older than the rest.
pub fn Survey.add_unit(edit self, place: Size, take unit: Unit) -> UnitId {
  require place <= @column.order.size

  claim @stations == old @stations

  @column.insert(place, unit)
}

pub fn Survey.rename_unit(edit self, id: UnitId, take unit: Unit) {
  require @column.has(id)

  claim @stations == old @stations

  @column.rename(id, unit)
}

// Exchanges the units at two places in the column.
pub fn Survey.swap_units(edit self, a: Size, b: Size) {
  require a < @column.order.size and b < @column.order.size

  claim @column.order[a] == (old @column).order[b] and @column.order[b] == (old @column).order[a]

  // No contact is lost or changed, and nor are the units that they name.
  claim @stations == old @stations and identical(@column.units, old @column.units)

  @column.swap(a, b)
}

pub fn Survey.remove_unit(edit self, place: Size) {
  require place < @column.order.size

  spec removed = (old @column).order[place]
  claim fails == any station in old @stations {
    any contact in station.contacts { contact.upper == removed or contact.lower == removed }
  }

  claim if fails { identical(self, old self) } else { not @column.has(removed) }
  claim @stations == old @stations

  id = @column.order[place]
  if @stations.first_where(station => station.contacts.any(each => each.names(id))) is some(user) {
    fail UnitInUse { code: @column.unit(id).code, station: user.name }
  }

  @column.remove(place)
}

pub fn Survey.add_station(edit self, take name: StationName, position: Position) {
  claim @stations == old @stations + [Station { name: old name, position }]

  @stations.push(Station { name, position })
}

// Corrects a station's name and position.
pub fn Survey.amend_station(edit self, station: Size, take name: StationName, position: Position) {
  require station < @stations.size

  claim @stations.size == old @stations.size
  claim every i in 0..@stations.size { @stations[i].contacts == (old @stations)[i].contacts }

  @stations[station].name = name
  @stations[station].position = position
}

// Removes a station, and its contacts with it.
pub fn Survey.remove_station(edit self, station: Size) {
  require station < @stations.size

  claim @stations == (old @stations)[..station] + (old @stations)[station + 1..]

  @stations.remove(station)
}

pub fn Survey.add_contact(edit self, station: Size, contact: Contact) {
  require station < @stations.size and @column.has(contact.upper) and @column.has(contact.lower)

  claim fails == (contact.upper == contact.lower)
  claim if fails { identical(self, old self) }
  claim if succeeds {
    @stations[station].contacts == (old @stations)[station].contacts + [contact]
  }

  claim is_same_elsewhere(self, old self, station)

  if contact.upper == contact.lower { fail SameUnit {} }
  @stations[station].contacts.push(contact)
}

// Corrects a contact that was entered upside down.
pub fn Survey.flip_contact(edit self, station: Size, row: Size) {
  require station < @stations.size and row < @stations[station].contacts.size

  claim is_same_elsewhere(self, old self, station)

  edit contact = @stations[station].contacts[row]
  contact = Contact { upper: contact.lower, lower: contact.upper }
}

pub fn Survey.remove_contact(edit self, station: Size, row: Size) {
  require station < @stations.size and row < @stations[station].contacts.size

  claim is_same_elsewhere(self, old self, station)

  @stations[station].contacts.remove(row)
}

// True if the two surveys differ at most in one station.
spec fn is_same_elsewhere(a: Survey, b: Survey, station: Size) -> Bool {
  identical(a.column, b.column)
    and a.stations.size == b.stations.size
    and every i in 0..a.stations.size { i == station or a.stations[i] == b.stations[i] }
}
