// How figures and records are put into words.
import ./rules/register { Register }
import ./rules/share { Share }

pub fn percent(share: Share) -> Text {
  permille = share.permille() else return "–"
  if permille == 1000 { "100%" } else { "{permille / 10}.{permille % 10}%" }
}

pub fn fraction(share: Share) -> Text { "{share.part} of {share.whole}" }

pub fn ordinal(place: Int) -> Text {
  suffix = match if 11 <= place % 100 <= 13 { 0 } else { place % 10 } {
    1 => "st"
    2 => "nd"
    3 => "rd"
    else => "th"
  }

  "{place}{suffix}"
}

pub fn rank_text(rank: Int?) -> Text { rank.map(ordinal) else "Unranked" }

pub fn party_name(register: Register, party: Int?) -> Text {
  if party is some(id) and register.parties.get(id) is some(found) {
    found.name
  } else {
    "Independent"
  }
}

expect percent(Share { part: 2, whole: 3 }) == "66.7%"
  and percent(Share { part: 0, whole: 0 }) == "–"

expect [1, 2, 3, 4, 11, 12, 13, 21, 112].map(ordinal).join(" ")
  == "1st 2nd 3rd 4th 11th 12th 13th 21st 112th"
