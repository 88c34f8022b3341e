// How figures and records are put into words.
import locale
import ./rules/member { Member }
import ./rules/period { Period }
import ./rules/register { Register }
import ./rules/share { Share }
import ./rules/tally { Choice, Tally }
import ./rules/vote { Mark, Vote }

pub fn percent(share: Share) -> Text {
  permille = share.permille() else return "–"
  if permille == 1000 { "100%" } else { "{permille / 10}.{permille % 10}%" }
}

pub fn fraction(share: Share) -> Text { "{share.part} of {share.whole}" }

pub fn ordinal(place: Int) -> Text {
  suffix = match if 11 <= place % 100 <= 13 { 0 } else { place % 10 } {
    1 => "st"
    2 => "nd"
    3 => "rd"
    else => "th"
  }

  "{place}{suffix}"
}

pub fn rank_text(rank: Int?) -> Text { rank.map(ordinal) else "Unranked" }

// Tells a member from their namesakes.
pub fn full_name(name: Str, constituency: Str) -> Text {
  if constituency.is_blank() { name } else { "{name} of {constituency}" }
}

pub fn member_name(member: Member) -> Text { full_name(member.name, member.constituency) }

pub fn party_name(register: Register, party: Int?) -> Text {
  if party is some(id) and register.parties.get(id) is some(found) {
    found.name
  } else {
    "Independent"
  }
}

pub fn bill_title(register: Register, vote: Vote) -> Text {
  (register.bills.get(vote.bill) else panic("every vote has a bill")).title
}

pub fn vote_title(register: Register, vote: Vote) -> Text {
  "{bill_title(register, vote)}: {vote.question}"
}

pub fn dated_vote_title(register: Register, vote: Vote) -> Text {
  "{vote_title(register, vote)}, {locale.date(vote.day)}"
}

pub fn period_text(period: Period) -> Text {
  last = period.last else return "From {locale.date(period.first)}"
  "{locale.date(period.first)} to {locale.date(last)}"
}

pub fn outcome(tally: Tally) -> Str {
  if tally.total() == 0 { "No ballots" } else if tally.is_carried() { "Carried" } else { "Lost" }
}

pub fn result_text(tally: Tally) -> Text {
  if tally.total() == 0 { outcome(tally) } else { "{outcome(tally)} {tally.ayes}–{tally.noes}" }
}

pub fn tally_text(tally: Tally) -> Text {
  sides = "{tally.ayes} aye, {tally.noes} no"
  if tally.abstentions == 0 { sides } else { "{sides}, {tally.abstentions} abstained" }
}

// A party's position, or why it has none.
pub fn position_text(tally: Tally) -> Str {
  if tally.position() is some(choice) { return choice.label }
  if tally.total() == 0 { return "Nobody voted" }
  if tally.ayes == tally.noes { "Split evenly" } else { "No majority" }
}

pub fn position_with_count(tally: Tally) -> Text {
  if tally.total() == 0 {
    position_text(tally)
  } else {
    "{position_text(tally)} ({tally_text(tally)})"
  }
}

// The member's ballot, or why there's none.
pub fn ballot_text(mark: Mark) -> Text {
  if mark.seat.ballot is some(choice) { choice.label } else { mark.verdict.label }
}

table past_tense(choice: Choice) -> Str {
  :aye     => "voted aye"
  :no      => "voted no"
  :abstain => "abstained"
}

// Says what a member did in a vote, and how that stands with their party.
pub fn explain(register: Register, mark: Mark) -> Text {
  choice = mark.seat.ballot else return "{mark.verdict.label}."
  party = party_name(register, mark.seat.party)
  if mark.verdict == :independent { return "{choice.label}, as an independent." }
  position = mark.position else return "{choice.label}, and {party} had no position."
  if mark.verdict == :loyal { return "{choice.label}, with {party}." }
  "{choice.label}, while {party} {past_tense(position)}."
}

expect percent(Share { part: 2, whole: 3 }) == "66.7%"
  and percent(Share { part: 0, whole: 0 }) == "–"

expect [1, 2, 3, 4, 11, 12, 13, 21, 112].map(ordinal).join(" ")
  == "1st 2nd 3rd 4th 11th 12th 13th 21st 112th"
