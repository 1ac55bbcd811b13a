// The rules for several keys as a user would state them, proved for a sample collection. This isn't
// a pub module, so users can't import it.

import ./multiindex { Change, Collection, Id, MultiGrouped, MultiUnique, Range, Row, ascending }
import ./multiindex { Saved, is_in_order }

pub data Member { addresses: List<Text>, clubs: List<Int> }

pub data Indexes {
  address: MultiUnique<Member, Text>,  // Keys that differ can tie.
  club: MultiGrouped<Member, Int>,
}

pub type Members = Collection<Member, Indexes>

fn addresses_of(member: Member) -> List<Text> { member.addresses }
fn clubs_of(member: Member) -> List<Int> { member.clubs }
fn ignoring_case(a: Text, b: Text) -> Bool { a.lower_ascii() < b.lower_ascii() }

fn indexes() -> Indexes {
  Indexes {
    address: MultiUnique.new(addresses_of, ignoring_case),
    club: MultiGrouped.new(clubs_of, ascending),
  }
}

spec fn are_sound(members: Members) -> Bool {
  members.is_valid() and members.has_indexes_like(indexes())
}

pub fn no_members() -> Members {
  claim are_sound(result)

  Members.new(indexes())
}

pub fn edit_members(edit members: Members, changes: [Change<Member>]) {
  claim if are_sound(old members) { are_sound(members) }
  claim if fails { identical(members, old members) }

  _ = members.apply(changes)
}

pub fn load_members(saved: Saved<Member>) -> Members {
  claim if succeeds { are_sound(result) }

  Members.load(saved, indexes())
}

pub fn reload_members(members: Members) -> Members {
  claim if are_sound(members) {
    succeeds and every id: Id<Member> { result.record_of(id) == members.record_of(id) }
  }

  prove every a: Id<Member>, b: Id<Member>, address: Text {
    if are_sound(members)
        and uses_address(members, a, address)
        and uses_address(members, b, address) {
      a == b
    }
  } by {
    no_address_is_shared(members, a, b, address)
  }

  load_members(members.save())
}

spec fn uses_address(members: Members, id: Id<Member>, address: Text) -> Bool {
  members.record_of(id) is some(member)
    and any other in member.addresses { other.lower_ascii() == address.lower_ascii() }
}

pub proof fn no_address_is_shared(members: Members, a: Id<Member>, b: Id<Member>, address: Text) {
  require are_sound(members), uses_address(members, a, address), uses_address(members, b, address)
  claim a == b
}

pub fn find_by_address(members: Members, address: Text) -> read Row<Member>? {
  claim if are_sound(members) {
    every id: Id<Member> { uses_address(members, id, address) == (result?.id == id) }
  }

  claim if are_sound(members) and result is some(row) { members.record_of(row.id) == row.record }

  members.by.address.get(address)
}

pub fn in_club(members: Members, club: Int) -> Range<Member, Int> {
  claim if are_sound(members) {
    every id: Id<Member> {
      result.includes(id) == (members.record_of(id) is some(member) and member.clubs.has(club))
    }
  }

  members.by.club.group(club)
}

pub proof fn clubs_rise_and_ties_are_by_id(members: Members, earlier: Int, later: Int) {
  require are_sound(members), earlier < later

  spec range = members.by.club.rows()

  claim if range.with_keys().get(earlier) is some((a_club, a))
      and range.with_keys().get(later) is some((b_club, b)) {
    a_club < b_club or (a_club == b_club and a.id < b.id)
  }

  // The index is in order of key and then id, and its ordering is `ascending`.
  is_in_order(range, earlier, later)
}
