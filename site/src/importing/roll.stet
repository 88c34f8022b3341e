// Finds the member whom a row of a roll call names.
import time { Date }
import ../rules/member { Member, held_office }
import ./word { Word, key_of }

// A row's Member and Constituency.
pub data Naming { name: Word, constituency: Word? }

// Another constituency means another person. But if the register gives none, and there's no
// namesake, nothing says that this is someone else.
pub spec fn Naming.fits(self, members: Map<Int, Member>, id: Int) -> Bool {
  opaque
  member = members.get(id) else return false
  key_of(member.name) == @name.key
    and if @constituency is some(place) {
      key_of(member.constituency) == place.key
        or (key_of(member.constituency) == ""
          and every other, it in members { other == id or key_of(it.name) != @name.key })
    }
}

// Whether this is the only member who fits, or else the only such one who was in office.
pub spec fn Naming.names(self, members: Map<Int, Member>, id: Int, day: Date) -> Bool {
  opaque
  @fits(members, id) and every other, it in members {
    other == id
      or not @fits(members, other)
      or (held_office(members[id], day) and not held_office(it, day))
  }
}

// It holds each member's keys, since a year's roll calls look them up 100,000 times.
pub type Roll {
  pub readonly members: Map<Int, Member>,
  by_name: Map<Text, List<Int>>,
  constituencies: Map<Int, Text>,
}
  claim every id, member in @members {
    @constituencies.get(id) == key_of(member.constituency)
      and @by_name.get(key_of(member.name)) is some(ids)
      and ids.has(id)
  }
  claim every key, ids in @by_name {
    ids.all_distinct(id => id)
      and every id in ids { @members.get(id) is some(it) and key_of(it.name) == key }
  }

pub fn Roll.new(members: Map<Int, Member>) -> Roll {
  claim identical(result.members, members)

  var by_name = Map<Text, List<Int>>(), constituencies = Map<Int, Text>()
  for id, member in members {
    invariant every other, it in members {
      _rest.has(other)
        or (constituencies.get(other) == key_of(it.constituency)
          and by_name.get(key_of(it.name)) is some(ids)
          and ids.has(other))
    }

    invariant every key, ids in by_name {
      ids.all_distinct(it => it) and every other in ids {
        not _rest.has(other) and members.get(other) is some(it) and key_of(it.name) == key
      }
    }

    by_name.get_or_insert(key_of(member.name), []).push(id)
    constituencies[id] = key_of(member.constituency)
  }

  Roll { members, by_name, constituencies }
}

pub fn Roll.has_name(self, name: Word) -> Bool { @by_name.has(name.key) }

pub fn Roll.fitting(self, naming: Naming) -> List<Int> {
  claim every id: Int { result.has(id) == naming.fits(@members, id) }
  claim result.all_distinct(id => id)

  ids = @by_name.get(naming.name.key) else return []
  place = naming.constituency else return ids
  if ids.size == 1 and @constituencies[ids[0]] == "" { return ids }
  ids.filter(id => @constituencies[id] == place.key)
}

fn only_one(ids: [Int]) -> Int? {
  proved require ids.all_distinct(id => id)
  claim every id: Int {
    (result == id) == (ids.has(id) and every other in ids { other == id })
  }

  if ids.size == 1 { ids[0] } else { none }
}

pub fn Roll.voter(self, naming: Naming, day: Date) -> Int? {
  claim if result is some(id) { naming.names(@members, id, day) }
  claim every id: Int {
    if naming.names(@members, id, day) { result == id }
  }

  fitting = @fitting(naming)
  if only_one(fitting) is some(id) { return id }
  in_office = fitting.filter(id => @members[id].is_in_office(day))
  only_one(in_office)
}
