// The short lists on the front page.
import ./analysis { Analysis }
import ./member { Member }
import ./party_history { Membership }
import ./register { Minimum }
import ./share { Share }
import ./standing { Standing }
import ./vote { Mark }

pub const list_size = 5

// Whether `other` is ranked, and no better than `share`.
spec fn is_as_low(other: Share, share: Share, minimum: Minimum) -> Bool {
  other.whole >= minimum and other.part * share.whole <= share.part * other.whole
}

spec fn is_named(share: Share, all: [Share], minimum: Minimum) -> Bool {
  share.whole >= minimum
    and share.part < share.whole
    and all.count(other => is_as_low(other, share, minimum)) <= 5
}

// Whether a share is among the lowest few that are ranked. A tie that wouldn't fit is left out
// whole, so nobody is named while someone with the same record isn't.
pub fn is_among_lowest(share: Share, all: [Share], minimum: Minimum) -> Bool {
  // Nobody is singled out for a perfect record, or on too few votes.
  claim if result { share.part < share.whole and share.whole >= minimum }
  claim result == is_named(share, all, minimum)

  share.whole >= minimum
    and share.rest() > 0
    and all.count(other => other.whole >= minimum and not other.beats(share)) <= list_size
}

// Nobody is named while a ranked member with the same record, or a worse one, isn't.
pub proof fn naming_is_fair(named: Share, other: Share, all: [Share], minimum: Minimum) {
  require is_named(named, all, minimum) and is_as_low(other, named, minimum)
  claim is_named(other, all, minimum)
}

// Returns the members who are lowest by a measure, the lowest first.
pub fn lowest(all: [Standing], minimum: Minimum, measure: fn(Standing) -> Share) -> List<Standing> {
  claim is_permutation(result, all.filter(it => is_named(measure(it), all.map(measure), minimum)))

  shares = all.map(measure)
  var found = all.filter(it => is_among_lowest(measure(it), shares, minimum))
  found.sort_with((a, b) => measure(b).beats(measure(a)))
  found
}

// Whether any ranked member is short of a perfect record. If so, and `lowest` names nobody, then
// too many are tied for last place.
pub fn has_lapses(all: [Standing], minimum: Minimum, measure: fn(Standing) -> Share) -> Bool {
  all.map(measure).any(share => share.whole >= minimum and share.rest() > 0)
}

// How far a simple table would understate the member's attendance, in tenths of a percent.
fn understatement(standing: Standing) -> Int {
  (standing.attendance.permille() else 0) - (standing.simple_attendance().permille() else 0)
}

// Someone who couldn't attend any vote has no figure, where a simple table gives them 0%.
fn is_wronged(standing: Standing) -> Bool {
  (fair, simple) = (standing.attendance, standing.simple_attendance())
  if fair.whole == 0 { simple.whole > 0 } else { fair.beats(simple) }
}

pub fn most_wronged(analysis: Analysis) -> List<Standing> {
  claim result.size <= 5
  claim every it in result { it.attendance.whole < analysis.votes.size }

  // While there's room, everyone who couldn't attend some vote is listed, unless they also missed
  // every vote that they could attend, and so have 0% either way.
  claim if result.size < 5 {
    every it in analysis.standings {
      it.attendance.whole == analysis.votes.size
        or (it.attendance.part == 0 and it.attendance.whole > 0)
        or any listed in result { listed.member.id == it.member.id }
    }
  }

  prove every it in analysis.standings {
    if is_wronged(it) returns found {
      found
        == (it.attendance.whole < analysis.votes.size
          and (it.attendance.part > 0 or it.attendance.whole == 0))
    }
  } by {
    prove it.attendance.part == it.marks.count(Mark.did_vote)
    prove it.attendance.whole <= analysis.votes.size
  }

  analysis.standings.filter(is_wronged)
    .sorted_by(it => -understatement(it))
    .first_items(list_size)
    .list()
}

pub data Crossing { member: Int, name: Text, from: Int?, to: Membership }

// Returns the latest changes of party, the newest first.
pub fn latest_crossings(members: [Member]) -> List<Crossing> {
  var found = List<Crossing>()
  for member in members {
    memberships = member.parties.memberships
    for at in 1..memberships.size {
      (from, to) = (memberships[at - 1].party, memberships[at])
      if from != to.party {
        found.push(Crossing { member: member.id, name: member.name, from, to })
      }
    }
  }

  found.sorted_by(it => -it.to.since.day_number()).first_items(list_size).list()
}

test "a tie that doesn't fit is left out whole, and the unranked take no room" {
  all = [1, 2, 3, 4, 5, 5].map(part => Share { part, whole: 10 }) + [Share { part: 0, whole: 9 }]
  expect all.filter(it => is_among_lowest(it, all, 10)).map(it => it.part) == [1, 2, 3, 4]
  expect all[1..].filter(it => is_among_lowest(it, all[1..], 10)).map(it => it.part)
    == [2, 3, 4, 5, 5]
}

test "at most five are named, the lowest first" (records: List<(u8, u8)>) {
  all = records.map(((attended, missed)) => Standing {
    member: Member { id: 1, name: "Someone" },
    marks: [],
    attendance: Share { part: attended % 4, whole: attended % 4 + missed % 4 },
    loyalty: Share { part: 0, whole: 0 },
    attendance_rank: none,
    loyalty_rank: none,
  })

  // Any number of votes up to six divides 60 exactly.
  named = lowest(all, 2, it => it.attendance)
    .map(it => 60 * Int(it.attendance.part) / it.attendance.whole)
  expect named.size <= 5 and named == named.sorted()
}
