// A vote while its ballots are being entered.
import time { Date }
import ./member { could_attend }
import ./register { Register, unused_id }
import ./tally { Choice }
import ./vote { Vote }

// `id` is none for a new vote. `entered` has only the ballots that were changed here, with none for
// an absence, so that saving doesn't undo another tab's changes to the rest.
pub data VoteDraft {
  id: Int? = none,
  bill: Int,
  question: Text = "",
  day: Date?,
  entered: Map<Int, Choice?> = Map(),
}

pub fn draft_of(vote: Vote) -> VoteDraft {
  VoteDraft { id: vote.id, bill: vote.bill, question: vote.question, day: vote.day }
}

// The ballot that this member should end up with, where `saved` is the one that's on record.
spec fn VoteDraft.ballot_of(
  self,
  register: Register,
  id: Int,
  day: Date,
  saved: Choice?,
) -> Choice? {
  member = register.members.get(id) else return saved
  entered = @entered.get(id) else return saved
  if entered is none or could_attend(member, day) { entered } else { saved }
}

// Returns the vote as it would be saved, or none if it has no date. If the date was changed after a
// ballot was entered, and its member couldn't attend on the new one, that ballot is left out.
pub fn VoteDraft.vote(self, register: Register) -> Vote? {
  claim (result is none) == (@day is none)
  claim if result is some(it) { it.bill == @bill and it.day == @day }
  claim if result is some(it) and @id is none { it.id == unused_id(register.votes) }

  // A new vote never takes the place of another.
  claim if result is some(it) {
    if @id is some(id) { it.id == id } else { not register.votes.has(it.id) }
  }

  // Only the ballots that were entered change, and none is recorded for someone who couldn't
  // attend.
  claim if result is some(it) {
    every id: Int {
      saved = if register.votes.get(it.id) is some(was) { was.ballots.get(id) } else { none }
      it.ballots.get(id) == @ballot_of(register, id, it.day, saved)
    }
  }

  var vote = Vote {
    id: @id else unused_id(register.votes),
    bill: @bill,
    // The ballots are shown before there's a question, though they can't be saved without one.
    question: if @question.is_blank() { "Untitled" } else { @question.trim() },
    day: try @day,
  }

  if register.votes.get(vote.id) is some(saved) { vote.ballots = saved.ballots }

  for id, ballot in @entered {
    member = register.members.get(id) else continue
    if ballot is some(choice) {
      if member.duty_on(vote.day) == :expected { vote.ballots[id] = choice }
    } else {
      _ = vote.ballots.swap_remove(id)
    }
  }

  vote
}
