// Everything that the watchdog has recorded. No figure is stored here, since they're all derived.
import json { Json }
import text_search
import ./member { Member }
import ./name { Name }
import ./tally { Choice }
import ./vote { Vote }

pub type Color = red | orange | gold | green | teal | blue | violet | pink | brown
pub Color is Json

pub data Party { key id: Int, name: Name, color: Color }
pub Party is Json

pub data Bill { key id: Int, title: Name, summary: Text = "" }
pub Bill is Json

// The fewest votes on which a member can be ranked.
pub type Minimum = Int where it >= 1, "must be at least 1"

pub table Refusal | message: Str {
  unknown_member  | "That member is no longer in the register."
  unknown_party   | "That party is no longer in the register."
  unknown_bill    | "That bill is no longer in the register."
  undated_vote    | "A vote has to have a date."
  party_in_use    | "Members have belonged to this party, so it has to stay in the register."
  bill_in_use     | "This bill has votes. Remove those first."
}

pub type Register {
  pub name: Name,
  pub minimum: Minimum,
  pub readonly parties: Map<Int, Party>,
  pub readonly members: Map<Int, Member>,
  pub readonly bills: Map<Int, Bill>,
  pub readonly votes: Map<Int, Vote>,
}
  claim every id, party in @parties { party.id == id }
  claim every id, bill in @bills { bill.id == id }
  // Nothing refers to a party, a bill or a member that isn't in the register.
  // allow(slow-guard): The inner loop goes over only what's inside each member.
  claim every id, member in @members { member.id == id and has_parties(@parties, member) }
  // allow(slow-guard): The inner loop goes over only what's inside each vote.
  claim every id, vote in @votes {
    vote.id == id and @bills.has(vote.bill) and has_voters(@members, vote)
  }

pub Register is Json

fn has_parties(parties: Map<Int, Party>, member: Member) -> Bool {
  member.parties.memberships.all(it => if it.party is some(id) { parties.has(id) } else { true })
}

fn has_voters(members: Map<Int, Member>, vote: Vote) -> Bool {
  vote.ballots.all((id, _) => members.has(id))
}

pub fn Register.new(name: Name) -> Register {
  Register { name, minimum: 10, parties: Map(), members: Map(), bills: Map(), votes: Map() }
}

pub fn Register.members_by_name(self) -> List<Member> {
  claim is_permutation(result, @members.values())
  claim result.all_distinct(member => member.id)
  claim result.sorted((a, b) => a.name_order() < b.name_order())

  @members.values().sorted_by(member => (text_search.fold(member.name), member.name[..], member.id))
}

// Returns every vote, including those that don't count yet.
pub fn Register.votes_by_date(self) -> List<Vote> {
  claim is_permutation(result, @votes.values())
  claim result.all_distinct(vote => vote.id)
  claim result.sorted((a, b) => (a.day, a.id) < (b.day, b.id))

  @votes.values().sorted_by(vote => (vote.day, vote.id))
}

// Returns an id that none of these records has.
pub fn unused_id<T>(records: Map<Int, T>) -> Int {
  claim not records.has(result)

  if (records.keys().max() else 0).checked_add(1) is some(next) { return next }

  // A file may have used the largest id that there is.
  var id = 1
  while records.has(id) { id += 1 }
  id
}

pub fn Register.unused_color(self) -> Color {
  Color.all.first_where(color => @parties.all((_, it) => it.color != color)) else :red
}

// Whether every record but the one with this id is as it was.
pub spec fn others_stay<T>(was: Map<Int, T>, now: Map<Int, T>, id: Int) -> Bool {
  every other: Int { other == id or identical(now.get(other), was.get(other)) }
}

// Whether the record with this id is now `record`, or with none, is gone, and the others stay.
pub spec fn sets<T>(was: Map<Int, T>, now: Map<Int, T>, id: Int, record: T?) -> Bool {
  identical(now.get(id), record) and others_stay(was, now, id)
}

// Whether the votes are as they were, but for this member's ballots, which are gone.
pub spec fn drops_ballots(was: Map<Int, Vote>, now: Map<Int, Vote>, member: Int) -> Bool {
  (every id, _ in now { was.has(id) }) and every id, vote in was {
    now.get(id) is some(kept)
      and identical(kept, Vote { ..vote, ballots: kept.ballots })
      and sets(vote.ballots, kept.ballots, member, none)
  }
}

// Each `put` adds a record, or replaces the one that has its id.
pub fn Register.put_party(edit self, party: Party) { @parties[party.id] = party }

pub fn Register.put_bill(edit self, bill: Bill) { @bills[bill.id] = bill }

pub fn Register.put_member(edit self, member: Member) {
  if not has_parties(@parties, member) { fail Refusal.unknown_party }
  @members[member.id] = member
}

pub fn Register.put_vote(edit self, vote: Vote) {
  if not @bills.has(vote.bill) { fail Refusal.unknown_bill }
  if not has_voters(@members, vote) { fail Refusal.unknown_member }
  @votes[vote.id] = vote
}

// The ballot on record, which is none if there's no such vote.
pub spec fn Register.ballot(self, vote: Int, member: Int) -> Choice? {
  (try @votes.get(vote)).ballots.get(member)
}

pub spec fn Register.differs_only_in_ballots(self, was: Register) -> Bool {
  @name == was.name
    and @minimum == was.minimum
    and identical(@members, was.members)
    and identical(@parties, was.parties)
    and identical(@bills, was.bills)
    and (every id, _ in @votes { was.votes.has(id) })
    and every id, vote in was.votes {
      @votes.get(id) is some(kept) and identical(kept, Vote { ..vote, ballots: kept.ballots })
    }
}

// With no ballot, the member is absent.
pub fn Register.set_ballot(edit self, vote: Int, member: Int, ballot: Choice?) {
  require @votes.has(vote) and @members.has(member)
  claim @differs_only_in_ballots(old self)
  claim every id: Int {
    every voter: Int {
      @ballot(id, voter)
        == if id == vote and voter == member { ballot } else { (old self).ballot(id, voter) }
    }
  }

  edit ballots = @votes[vote].ballots
  if ballot is some(choice) { ballots[member] = choice } else { _ = ballots.swap_remove(member) }
}

pub fn Register.remove_party(edit self, id: Int) {
  if @members.any((_, member) => member.parties.memberships.any(it => it.party == id)) {
    fail Refusal.party_in_use
  }

  @parties.retain((other, _) => other != id)
}

pub fn Register.remove_bill(edit self, id: Int) {
  if @votes.any((_, vote) => vote.bill == id) { fail Refusal.bill_in_use }
  @bills.retain((other, _) => other != id)
}

// Their ballots go with them.
pub fn Register.remove_member(edit self, id: Int) {
  claim sets(old @members, @members, id, none) and drops_ballots(old @votes, @votes, id)
  claim identical(@parties, old @parties) and identical(@bills, old @bills)
  claim @name == old @name and @minimum == old @minimum

  for _, edit vote in @votes { _ = vote.ballots.swap_remove(id) }
  @members.retain((other, _) => other != id)
}

pub fn Register.remove_vote(edit self, id: Int) { @votes.retain((other, _) => other != id) }
