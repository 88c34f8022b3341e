// What a change to a member's dates does to everyone's figures. The two analyses that are compared
// have the same members and the same votes.
import ./analysis { Analysis, lists_each_member }
import ./change { Change }
import ./companions { agreement, is_among_closest }
import ./register { Register }
import ./revision { Revision }
import ./share { Share }
import ./standing { Standing }
import ./tally { Choice, Tally }
import ./unity { party_tallies, unity }
import ./vote { Mark, Vote, has_majority, is_party_count }

pub data Figures { attendance: Share, loyalty: Share, attendance_rank: Int?, loyalty_rank: Int? }

// A vote that now says something else about a member.
pub data Remark { vote: Vote, before: Mark, after: Mark }

pub data Effect {
  key member: Int,
  name: Text,
  before: Figures,
  after: Figures,
  changes_companions: Bool,
  remarks: List<Remark>,
}

// A party whose position on a vote has changed.
pub data Shift { vote: Vote, party: Int, before: Tally, after: Tally }

pub data UnityChange { key party: Int, before: Share, after: Share }

fn figures_of(standing: Standing) -> Figures {
  Figures {
    attendance: standing.attendance,
    loyalty: standing.loyalty,
    attendance_rank: standing.attendance_rank,
    loyalty_rank: standing.loyalty_rank,
  }
}

spec fn Figures.are_of(self, standing: Standing) -> Bool {
  @attendance == standing.attendance
    and @loyalty == standing.loyalty
    and @attendance_rank == standing.attendance_rank
    and @loyalty_rank == standing.loyalty_rank
}

// Whether these are the votes on which the verdict has changed, each with the marks that it gave.
spec fn are_remarks_on(found: [Remark], votes: [Vote], was: Standing, now: Standing) -> Bool {
  (every it in found {
    it.before.verdict != it.after.verdict and any at in 0..votes.size {
      identical(it.vote, votes[at]) and it.before == was.marks[at] and it.after == now.marks[at]
    }
  })
    and every at, vote in votes {
      if was.marks[at].verdict != now.marks[at].verdict {
        any it in found { it.vote.id == vote.id }
      }
    }
}

// Whether the member's own counts have changed, and not just their place among the others.
pub fn Effect.changes_counts(self) -> Bool {
  @before.attendance != @after.attendance or @before.loyalty != @after.loyalty
}

fn remarks(votes: [Vote], before: Standing, after: Standing) -> List<Remark> {
  require before.marks.size == votes.size and after.marks.size == votes.size
  claim are_remarks_on(result, votes, before, after)

  var found = List<Remark>()
  for at, vote in votes {
    (was, now) = (before.marks[at], after.marks[at])
    if was.verdict != now.verdict { found.push(Remark { vote, before: was, after: now }) }
  }

  found
}

// Says of each member whether their closest companions, or their agreement with any of those, have
// changed. Comparing every pair takes seconds in a large parliament, so it starts from the members
// whose counted ballots have changed.
fn companion_changes(before: Analysis, after: Analysis) -> List<Bool> {
  claim result.size == before.standings.size

  places = List.filled_by(before.standings.size, at => at)
  recounted = places.filter(at => counted_ballots(before, at) != counted_ballots(after, at))
  places.map(at => {
    if recounted.has(at) {
      return before.closest_to(before.standings[at]) != after.closest_to(after.standings[at])
    }

    recounted.any(
      other => agreement_in(before, at, other) != agreement_in(after, at, other)
        and (is_close(after, at, other) or is_close(before, at, other))
    )
  })
}

fn counted_ballots(analysis: Analysis, at: Int) -> List<Bool> {
  analysis.standings[at].marks.map(Mark.did_vote)
}

fn agreement_in(analysis: Analysis, at: Int, other: Int) -> Share {
  agreement(analysis.standings[at].marks, analysis.standings[other].marks)
}

fn is_close(analysis: Analysis, at: Int, other: Int) -> Bool {
  is_among_closest(analysis.standings[at], other, analysis.standings, analysis.minimum)
}

// Returns the members whose figures have changed.
pub fn effects(before: Analysis, after: Analysis) -> List<Effect> {
  require before.lines_up_with(after)

  // The figures and the votes that are given for a member are their own, before and after.
  claim every effect in result {
    any at in 0..before.standings.size {
      (was, now) = (before.standings[at], after.standings[at])
      was.member.id == effect.member
        and now.member.id == effect.member
        and was.member.name == effect.name
        and effect.before.are_of(was)
        and effect.after.are_of(now)
        and are_remarks_on(effect.remarks, before.votes, was, now)
    }
  }

  // Nobody whose attendance, loyalty or rank has changed is left out.
  claim every at, was in before.standings {
    now = after.standings[at]
    if was.attendance != now.attendance
        or was.loyalty != now.loyalty
        or was.attendance_rank != now.attendance_rank
        or was.loyalty_rank != now.loyalty_rank {
      any effect in result { effect.member == was.member.id }
    }
  }

  claim every effect in result { effect.before != effect.after or effect.changes_companions }
  claim result.all_distinct(effect => effect.member)

  changes_companions = companion_changes(before, after)
  all = List.filled_by(before.standings.size, at => {
    (was, now) = (before.standings[at], after.standings[at])
    Effect {
      member: was.member.id,
      name: was.member.name,
      before: figures_of(was),
      after: figures_of(now),
      changes_companions: changes_companions[at],
      remarks: remarks(before.votes, was, now),
    }
  })

  all.filter(effect => effect.before != effect.after or effect.changes_companions)
}

// Returns each change in the position of one of these parties, in order of date.
pub fn shifts(before: Analysis, after: Analysis, parties: [Int]) -> List<Shift> {
  require before.lines_up_with(after)

  // Each one is a real change of position, with the party's true counts before and after.
  claim every shift in result {
    parties.has(shift.party)
      and shift.before.position() != shift.after.position()
      and any at in 0..before.votes.size {
        identical(shift.vote, before.votes[at])
          and is_party_count(shift.before, before.members(), before.votes[at], shift.party)
          and is_party_count(shift.after, after.members(), after.votes[at], shift.party)
      }
  }

  // None is left out.
  claim every at, vote in before.votes {
    every party in parties {
      if any choice: Choice {
        has_majority(before.members(), vote, party, choice)
          != has_majority(after.members(), after.votes[at], party, choice)
      } {
        any shift in result { shift.vote.id == vote.id and shift.party == party }
      }
    }
  }

  var found = List<Shift>()
  for at, vote in before.votes {
    for party in parties {
      (was, now) = (before.party_tally(at, party), after.party_tally(at, party))
      if was.position() != now.position() {
        found.push(Shift { vote, party, before: was, after: now })
      }
    }
  }

  found
}

// Returns those of these parties whose unity has changed. It can though no position has, and no
// member's figures have, as when a rebellion moves from one party to another.
pub fn unity_changes(before: Analysis, after: Analysis, parties: [Int]) -> List<UnityChange> {
  parties
    .map(party => UnityChange {
      party,
      before: unity(party_tallies(before, party)),
      after: unity(party_tallies(after, party)),
    })
    .filter(it => it.before != it.after)
}

// The analyses before and after any correction line up, as `effects` and `shifts` require.
pub proof fn corrections_line_up(
  was: Register,
  now: Register,
  id: Int,
  revision: Revision,
  before: Analysis,
  after: Analysis,
) {
  require Change.revise(id, revision).turns(was, now)
  require before.is_of(was) and after.is_of(now)
  claim identical(before.votes, after.votes)
  claim before.members().map(it => it.id) == after.members().map(it => it.id)

  spec a = before.members().map(it => it.name_order())
  spec b = after.members().map(it => it.name_order())
  lists_each_member(before, was)
  lists_each_member(after, now)
  prove every other: Int { was.members.get(other)?.name == now.members.get(other)?.name }
  prove every x in before.members() {
    any y in after.members() { x.id == y.id and x.name == y.name }
  }

  prove every x in after.members() {
    any y in before.members() { x.id == y.id and x.name == y.name }
  }

  same_members_sorted(a, b, (x, y) => x < y)
}
