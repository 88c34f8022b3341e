// One vote as the chamber saw it: who sat where, and how each party divided.
import time { Date }
import ./member { Member, could_attend, held_office }
import ./register { Register }
import ./tally { Choice, Tally, tally_of }
import ./vote { Mark, Vote, is_chamber_count, is_party_count, order_is_ignored, party_ballots }

pub data Voter { key id: Int, name: Text, mark: Mark }

// The members of one party on the day, or with no party, the independents.
pub data Bench { party: Int?, tally: Tally, voters: List<Voter> }

// `set_aside` has those with a ballot on record for a day on which they couldn't attend.
pub data Division { tally: Tally, benches: List<Bench>, set_aside: List<Voter> }

fn tally_among(voters: [Voter]) -> Tally {
  claim every choice: Choice {
    result.count(choice) == voters.count(it => it.mark.seat.ballot == choice)
  }

  tally_of(voters.filter_map(it => it.mark.seat.ballot))
}

// Whether this is one of the members, under their own name, with the true verdict on them.
spec fn Voter.is_true_of(self, members: [Member], vote: Vote) -> Bool {
  any member in members {
    member.id == @id and member.name == @name and @mark.is_true_of(members, member, vote)
  }
}

// Whether there's a voter for each member, in their order.
spec fn are_voters_of(voters: [Voter], members: [Member], vote: Vote) -> Bool {
  voters.size == members.size and every at, member in members {
    voters[at].id == member.id
      and voters[at].name == member.name
      and voters[at].mark.is_true_of(members, member, vote)
  }
}

fn voters_of(vote: Vote, members: [Member]) -> List<Voter> {
  claim are_voters_of(result, members, vote)

  marks = vote.marks(members)
  List.filled_by(members.size, at => Voter {
    id: members[at].id,
    name: members[at].name,
    mark: marks[at],
  })
}

// Counting those who are seated gives the counts that the register does.
proof fn seated_counts(everyone: [Voter], members: [Member], vote: Vote) {
  require are_voters_of(everyone, members, vote)

  spec seated = everyone.filter(it => it.mark.seat.duty != :out_of_office)
  claim every party: Int? {
    every choice: Choice {
      seated.count(it => it.mark.seat.party == party and it.mark.seat.ballot == choice)
        == party_ballots(members, vote, party, choice)
    }
  }
}

// Returns each party, and then none for the independents.
fn sides_in(register: Register) -> List<Int?> {
  claim result.all_distinct(it => it)
  claim every member in register.members.values() {
    every day: Date { result.has(member.parties.party_on(day)) }
  }

  register.parties.keys().map(id => some(id)) + [none]
}

// Returns a bench for each of these parties that has someone seated.
fn benches_of(seated: [Voter], parties: [Int?]) -> List<Bench> {
  claim every bench in result {
    bench.voters == seated.filter(it => it.mark.seat.party == bench.party)
      and every choice: Choice {
        bench.tally.count(choice)
          == seated.count(it => it.mark.seat.party == bench.party and it.mark.seat.ballot == choice)
      }
  }

  claim every voter in seated {
    if parties.has(voter.mark.seat.party) {
      any bench in result { bench.voters.has(voter) }
    }
  }

  claim if parties.all_distinct(it => it) { result.all_distinct(bench => bench.party) }
  claim if seated.all_distinct(it => it.id) {
    every bench in result { bench.voters.all_distinct(it => it.id) }
  }

  benches = parties.map(party => {
    voters = seated.filter(it => it.mark.seat.party == party)
    Bench { party, tally: tally_among(voters), voters }
  })

  benches.filter(bench => not bench.voters.is_empty())
}

// The vote needn't be in the register yet.
pub fn division_of(vote: Vote, register: Register) -> Division {
  spec all = register.members.values()
  claim is_chamber_count(result.tally, vote)
  claim every bench in result.benches { is_party_count(bench.tally, all, vote, bench.party) }
  claim every bench in result.benches {
    every voter in bench.voters {
      voter.is_true_of(all, vote)
        and voter.mark.seat.party == bench.party
        and voter.mark.verdict != :out_of_office
    }
  }

  // The position that's shown for a party is the one that its members were judged against.
  claim every bench in result.benches {
    if bench.party is not none {
      every voter in bench.voters { voter.mark.follows_from(bench.tally) }
    }
  }

  // Everyone who was in office has a seat, and nobody has two.
  claim every member in all {
    if held_office(member, vote.day) {
      any bench in result.benches {
        any voter in bench.voters { voter.id == member.id }
      }
    }
  }

  claim result.benches.all_distinct(bench => bench.party)
  claim every bench in result.benches { bench.voters.all_distinct(voter => voter.id) }

  // Just the ballots that are set aside are pointed out.
  claim every voter in result.set_aside {
    voter.is_true_of(all, vote) and vote.ballots.has(voter.id) and not voter.mark.was_expected()
  }

  claim every member in all {
    if vote.ballots.has(member.id) and not could_attend(member, vote.day) {
      any voter in result.set_aside { voter.id == member.id }
    }
  }

  members = register.members_by_name()
  everyone = voters_of(vote, members)
  seated = everyone.filter(it => it.mark.seat.duty != :out_of_office)
  parties = sides_in(register)
  proof order_is_ignored(members, all, vote)
  proof seated_counts(everyone, members, vote)
  prove seated.all_distinct(it => it.id) by { prove everyone.all_distinct(it => it.id) }
  prove every member in all {
    any voter in everyone {
      voter.id == member.id and voter.mark.was_expected() == could_attend(member, vote.day)
    }
  }

  prove every voter in everyone { voter.is_true_of(all, vote) }
  prove every voter in seated {
    voter.is_true_of(all, vote) and voter.mark.verdict != :out_of_office
  }

  prove every member in all {
    if held_office(member, vote.day) {
      any voter in seated { voter.id == member.id and parties.has(voter.mark.seat.party) }
    }
  }

  Division {
    tally: vote.tally(),
    benches: benches_of(seated, parties),
    set_aside: everyone.filter(it => vote.ballots.has(it.id) and not it.mark.was_expected()),
  }
}

// Everyone who was in office, a party at a time.
pub fn Division.voters(self) -> List<Voter> {
  claim result.size == @benches.sum(bench => bench.voters.size)
  claim every bench in @benches {
    every voter in bench.voters { result.has(voter) }
  }

  @benches.flat_map(bench => bench.voters)
}

pub fn Bench.rebels(self) -> List<Voter> {
  claim every voter: Voter {
    result.has(voter) == (@voters.has(voter) and voter.mark.verdict == :rebel)
  }

  @voters.filter(it => it.mark.verdict == :rebel)
}
