// Moves a date through the votes. It sits under a timeline, and stops between its squares.
import time { Date }
import ../rules/vote { Vote }

fn votes_before(votes: [Vote], day: Date) -> Int { votes.count(vote => vote.day < day) }

// Returns a day that has this many votes before it. That's `original` if it does, so that sliding
// back undoes the change.
fn day_at(votes: [Vote], stop: Int, original: Date?) -> Date? {
  if original is some(day) and votes_before(votes, day) == stop { return day }
  if votes.get(stop) is some(vote) { vote.day } else { (try votes.last()).day.plus_days(1) }
}

pub view DaySlider(votes: [Vote], original: Date?, edit day: Date?) {
  // Several stops have the same day when several votes do, so the day alone can't place the thumb.
  var chosen = 0
  live stop = if @day is some(shown) and day_at(votes, @chosen, original) != shown {
    votes_before(votes, shown)
  } else {
    @chosen
  }

  <input
    type="range"
    aria-label="Move the date through the votes"
    aria-valuetext="After {@stop.with_noun("vote", "votes")}"
    min="0"
    max={votes.size}
    value={@stop}
    on.input={
      @chosen = value
      @day = day_at(votes, value, original)
    }
  />
}
