// Each member's attendance and loyalty, with the marks that they're counted from.
import ./member { Member, could_attend }
import ./register { Minimum }
import ./share { Share, is_rank_of, rank }
import ./vote { Mark, Vote, attended, rebelled, sided_with_party }

// `marks` has one for each vote. The rest of `loyalty` is the member's rebellions.
pub data Standing {
  member: Member,
  marks: List<Mark>,
  attendance: Share,
  loyalty: Share,
  attendance_rank: Int?,
  loyalty_rank: Int?,
}

// What a simple table would show, which holds every vote against every member.
pub fn Standing.simple_attendance(self) -> Share {
  claim result.part == @marks.count(Mark.did_vote) and result.whole == @marks.size

  share_of(@marks, _ => true, Mark.did_vote)
}

pub fn Standing.rebellions(self) -> Size { @loyalty.rest() }

// Whether there's a mark for each vote, which says just what that vote does about the member.
pub spec fn Standing.has_true_marks(self, members: [Member], votes: [Vote]) -> Bool {
  @marks.size == votes.size
    and every at, vote in votes { @marks[at].is_true_of(members, @member, vote) }
}

// Members are measured only on votes that they could have attended.
pub spec fn Standing.has_true_attendance(self, votes: [Vote]) -> Bool {
  @attendance.whole == votes.count(vote => could_attend(@member, vote.day))
    and @attendance.part == votes.count(vote => attended(@member, vote))
}

// They're measured against the party that they belonged to that day.
pub spec fn Standing.has_true_loyalty(self, members: [Member], votes: [Vote]) -> Bool {
  @loyalty.part == votes.count(vote => sided_with_party(members, @member, vote))
    and @rebellions() == votes.count(vote => rebelled(members, @member, vote))
}

pub spec fn Standing.has_true_ranks(self, all: [Standing], minimum: Minimum) -> Bool {
  is_rank_of(@attendance_rank, @attendance, all.map(it => it.attendance), minimum)
    and is_rank_of(@loyalty_rank, @loyalty, all.map(it => it.loyalty), minimum)
}

// Of the marks that are measured, returns the share that are met.
fn share_of(marks: [Mark], is_measured: fn(Mark) -> Bool, is_met: fn(Mark) -> Bool) -> Share {
  Share {
    part: marks.count(mark => is_measured(mark) and is_met(mark)),
    whole: marks.count(is_measured),
  }
}

fn attendance_of(marks: [Mark]) -> Share { share_of(marks, Mark.was_expected, Mark.did_vote) }

fn loyalty_of(marks: [Mark]) -> Share {
  share_of(marks, mark => mark.verdict is :loyal | :rebel, mark => mark.verdict == :loyal)
}

// Returns each member's marks, in the order of the votes.
fn marks_by_member(members: [Member], votes: [Vote]) -> List<List<Mark>> {
  claim result.size == members.size
  claim every at, member in members {
    result[at].size == votes.size
      and (every i, vote in votes { result[at][i].is_true_of(members, member, vote) })
  }

  by_vote = votes.map(vote => vote.marks(members))
  List.filled_by(members.size, at => by_vote.map(marks => marks[at]))
}

// Returns a standing for each member, in their order.
pub fn standings(members: [Member], votes: [Vote], minimum: Minimum) -> List<Standing> {
  claim result.size == members.size
  claim every at, member in members { identical(result[at].member, member) }
  claim every it in result { it.has_true_marks(members, votes) }
  claim every it in result { it.has_true_attendance(votes) }
  claim every it in result { it.has_true_loyalty(members, votes) }
  claim every it in result { it.has_true_ranks(result, minimum) }

  // Members with too few votes are left unranked, and nobody else is.
  claim every it in result {
    (it.attendance_rank is none) == (it.attendance.whole < minimum)
      and (it.loyalty_rank is none) == (it.loyalty.whole < minimum)
  }

  marks = marks_by_member(members, votes)
  attendances = marks.map(attendance_of)
  loyalties = marks.map(loyalty_of)
  List.filled_by(members.size, at => Standing {
    member: members[at],
    marks: marks[at],
    attendance: attendances[at],
    loyalty: loyalties[at],
    attendance_rank: rank(attendances[at], attendances, minimum),
    loyalty_rank: rank(loyalties[at], loyalties, minimum),
  })
}
