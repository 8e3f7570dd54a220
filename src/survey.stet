// All that's been recorded in one area: its column, its stations and the contacts at each.
import ./column { Column, Unit, UnitId }
import ./position { Position }

pub type StationName = Text where not it.is_blank(), "can't be blank"

// What the geologist took a contact to be. These names are the words in the file.
pub type Kind = unclassified | depositional | fault | intrusive | overturned

// `upper` was seen lying on top of `lower`.
pub data Contact { upper: UnitId, lower: UnitId, kind: Kind = :unclassified, note: Text = "" }

pub data Station { name: StationName, position: Position, contacts: List<Contact> = [] }

pub type Survey { pub readonly column: Column, pub readonly stations: List<Station> }
  // Every contact names two units that are in the column, and the two are different.
  claim every station in @stations {
    every contact in station.contacts {
      @column.order.has(contact.upper)
        and @column.order.has(contact.lower)
        and contact.upper != contact.lower
    }
  }

// `station` is the name of the first station that has a contact with the unit.
pub data UnitInUse { code: Text, station: Text }

pub data SameUnit {}

pub fn Survey.new() -> Survey { Survey { column: Column.new(), stations: [] } }

pub fn Contact.names(self, unit: UnitId) -> Bool { @upper == unit or @lower == unit }

// True if any contact has the unit on either side.
pub spec fn is_used(survey: Survey, unit: UnitId) -> Bool {
  any station in survey.stations {
    any contact in station.contacts { contact.upper == unit or contact.lower == unit }
  }
}

// True if any contact has one of the units on top of the other.
pub spec fn are_in_contact(survey: Survey, a: UnitId, b: UnitId) -> Bool {
  any station in survey.stations {
    any contact in station.contacts {
      (contact.upper == a and contact.lower == b) or (contact.upper == b and contact.lower == a)
    }
  }
}

// True if `now` is `was` with these units in this order, and with nothing else changed.
pub spec fn has_only_new_order(now: Survey, was: Survey, order: [UnitId]) -> Bool {
  now.column.order == order and now.stations == was.stations and every id in was.column.order {
    if now.column.has(id) { now.column.unit(id) == was.column.unit(id) }
  }
}

// True if `now` is `was` with these contacts at one station, and with nothing else changed.
pub spec fn has_only_new_contacts(now: Survey, was: Survey, at: Int, contacts: [Contact]) -> Bool {
  identical(now.column, was.column)
    and 0 <= at < was.stations.size
    and now.stations.size == was.stations.size
    and now.stations[at].name == was.stations[at].name
    and now.stations[at].position == was.stations[at].position
    and now.stations[at].contacts == contacts
    and every i in 0..now.stations.size { i == at or now.stations[i] == was.stations[i] }
}

// True if `now` is `was` without the unit at `place`, whose contacts name `kept` on the same side
// instead, and with nothing else changed.
pub spec fn has_only_merged(now: Survey, was: Survey, place: Int, kept: UnitId) -> Bool {
  merged = was.column.order.get(place) else return false
  now.column.order == was.column.order.without(place)
    and (every id in now.column.order { now.column.units.get(id) == was.column.units.get(id) })
    and now.stations.size == was.stations.size
    and every at in 0..now.stations.size {
      is_relinked(now.stations[at], was.stations[at], merged, kept)
    }
}

spec fn is_relinked(now: Station, was: Station, merged: UnitId, kept: UnitId) -> Bool {
  now.name == was.name
    and now.position == was.position
    and now.contacts.size == was.contacts.size
    and every row, contact in was.contacts {
      now.contacts[row] == Contact {
        ..contact,
        upper: if contact.upper == merged { kept } else { contact.upper },
        lower: if contact.lower == merged { kept } else { contact.lower },
      }
    }
}

pub spec fn swapped(order: [UnitId], a: Int, b: Int) -> [UnitId] {
  require 0 <= a < order.size and 0 <= b < order.size

  order.with_item_at(a, order[b]).with_item_at(b, order[a])
}

pub spec fn flipped(contacts: [Contact], row: Int) -> [Contact] {
  require 0 <= row < contacts.size

  was = contacts[row]
  contacts.with_item_at(row, Contact { ..was, upper: was.lower, lower: was.upper })
}

pub spec fn classified(contacts: [Contact], row: Int, kind: Kind, note: Str) -> [Contact] {
  require 0 <= row < contacts.size

  contacts.with_item_at(row, Contact { ..contacts[row], kind, note })
}

// Adds a unit that's younger than the first `place` units, and older than the rest.
pub fn Survey.add_unit(edit self, place: Size, take unit: Unit) -> UnitId {
  require place <= @column.order.size

  spec order = (old @column).order
  claim fails == ((old @column).find(old unit.code) is not none)
  claim if fails { identical(self, old self) }
  claim if succeeds {
    has_only_new_order(self, old self, order[..place] + [result] + order[place..])
      and @column.unit(result) == old unit
  }

  claim @stations == old @stations

  @column.insert(place, unit)
}

pub fn Survey.rename_unit(edit self, id: UnitId, take unit: Unit) {
  require @column.has(id)

  claim fails == ((old @column).find(old unit.code) is some(holder) and holder != id)
  claim if fails { identical(self, old self) } else { @column.unit(id) == old unit }
  claim @stations == old @stations and @column.order == (old @column).order
  claim every other in @column.order {
    other == id or @column.unit(other) == (old @column).unit(other)
  }

  @column.rename(id, unit)
}

// Exchanges the units at two places in the column.
pub fn Survey.swap_units(edit self, a: Size, b: Size) {
  require a < @column.order.size and b < @column.order.size

  claim @column.order == swapped((old @column).order, a, b)

  // No contact is lost or changed, and nor are the units that they name.
  claim @stations == old @stations and identical(@column.units, old @column.units)

  @column.swap(a, b)
}

pub fn Survey.remove_unit(edit self, place: Size) {
  require place < @column.order.size

  spec removed = (old @column).order[place]
  claim fails == is_used(old self, removed)
  claim if fails { identical(self, old self) } else { not @column.has(removed) }
  claim if succeeds {
    has_only_new_order(self, old self, (old @column).order.without(place))
  }

  id = @column.order[place]
  if @stations.first_where(station => station.contacts.any(each => each.names(id))) is some(user) {
    fail UnitInUse { code: @column.unit(id).code, station: user.name }
  }

  @column.remove(place)
}

pub fn Survey.count_contacts_naming(self, unit: UnitId) -> Int {
  @stations.sum(station => station.contacts.count(each => each.names(unit)))
}

// Returns the first station that has a contact between two different units, either way up.
pub fn Survey.where_units_meet(self, a: UnitId, b: UnitId) -> read Station? {
  require a != b

  claim (result is not none) == are_in_contact(self, a, b)

  @stations.first_where(station => station.contacts.any(each => each.names(a) and each.names(b)))
}

// Gives the contacts of the unit at `place` to `kept`, and removes it. The two mustn't meet, since
// that contact would be left with one unit on both sides.
pub fn Survey.merge_unit(edit self, place: Size, kept: UnitId) {
  require place < @column.order.size and @column.has(kept) and @column.order[place] != kept
  require @where_units_meet(@column.order[place], kept) is none

  claim has_only_merged(self, old self, place, kept)

  // No contact, kind or note is lost, and no other unit's contact changes.
  claim every at, station in old @stations {
    every row, was in station.contacts {
      @stations.get(at)?.contacts.get(row) is some(now)
        and (now.kind, now.note) == (was.kind, was.note)
        and (now == was or was.names((old @column).order[place]))
    }
  }

  // Its code is free again.
  claim @column.find((old @column).unit((old @column).order[place]).code) is none

  merged = @column.order[place]
  for edit station in @stations { station.relink(merged, kept) }
  @column.remove(place)
}

fn Station.relink(edit self, merged: UnitId, kept: UnitId) {
  claim is_relinked(self, old self, merged, kept)

  for edit contact in @contacts {
    if contact.upper == merged { contact.upper = kept }
    if contact.lower == merged { contact.lower = kept }
  }
}

pub fn Survey.add_station(edit self, take name: StationName, position: Position) {
  claim @stations == old @stations + [Station { name: old name, position }]
  claim identical(@column, old @column)

  @stations.push(Station { name, position })
}

// Corrects a station's name and position.
pub fn Survey.amend_station(edit self, station: Size, take name: StationName, position: Position) {
  require station < @stations.size

  spec amended = Station { ..(old @stations)[station], name: old name, position }
  claim @stations == (old @stations).with_item_at(station, amended)
  claim identical(@column, old @column)

  @stations[station].name = name
  @stations[station].position = position
}

// Removes a station, and its contacts with it.
pub fn Survey.remove_station(edit self, station: Size) {
  require station < @stations.size

  claim @stations == (old @stations)[..station] + (old @stations)[station + 1..]
  claim identical(@column, old @column)

  @stations.remove(station)
}

pub fn Survey.add_contact(edit self, station: Size, contact: Contact) {
  require station < @stations.size and @column.has(contact.upper) and @column.has(contact.lower)

  claim fails == (contact.upper == contact.lower)
  claim if fails { identical(self, old self) }
  claim if succeeds {
    has_only_new_contacts(self, old self, station, (old @stations)[station].contacts + [contact])
  }

  if contact.upper == contact.lower { fail SameUnit {} }
  @stations[station].contacts.push(contact)
}

// Corrects a contact that was entered upside down.
pub fn Survey.flip_contact(edit self, station: Size, row: Size) {
  require station < @stations.size and row < @stations[station].contacts.size

  spec before = (old @stations)[station].contacts
  claim has_only_new_contacts(self, old self, station, flipped(before, row))

  edit contact = @stations[station].contacts[row]
  swap(edit contact.upper, edit contact.lower)
}

pub fn Survey.classify_contact(edit self, station: Size, row: Size, kind: Kind, note: Str) {
  require station < @stations.size and row < @stations[station].contacts.size

  spec before = (old @stations)[station].contacts
  claim has_only_new_contacts(self, old self, station, classified(before, row, kind, note))

  edit contact = @stations[station].contacts[row]
  contact.kind = kind
  contact.note = note
}

pub fn Survey.remove_contact(edit self, station: Size, row: Size) {
  require station < @stations.size and row < @stations[station].contacts.size

  spec before = (old @stations)[station].contacts
  claim has_only_new_contacts(self, old self, station, before.without(row))

  @stations[station].contacts.remove(row)
}
