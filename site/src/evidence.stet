// The votes behind each figure, sorted into groups that add up to it.
import ./rules/analysis { Analysis }
import ./rules/companions { agreement, both_voted, voted_alike }
import ./rules/register { Party, Register }
import ./rules/share { Share }
import ./rules/standing { Standing }
import ./rules/unity { has_position, is_united, party_tallies, unity }
import ./rules/vote { Mark, Vote }
import ./words { ballot_text, explain, fraction, ordinal, position_with_count }

// Each case holds the ids of those that the figure is about.
pub type Figure =
  | attendance(Int)
  | simple_attendance(Int)
  | loyalty(Int)
  | agreement(Int, Int)
  | unity(Int)

// How a figure is written in the page's address.
pub fn Figure.slug(self) -> Text {
  match self {
    :attendance(id) => "attendance.{id}"
    :simple_attendance(id) => "simple.{id}"
    :loyalty(id) => "loyalty.{id}"
    :agreement(id, other) => "agreement.{id}.{other}"
    :unity(id) => "unity.{id}"
  }
}

pub fn Figure.read(slug: Str) -> Figure? {
  match slug.split('.').list() {
    ["attendance", id] => :attendance(try id.to_int())
    ["simple", id] => :simple_attendance(try id.to_int())
    ["loyalty", id] => :loyalty(try id.to_int())
    ["agreement", id, other] => :agreement(try id.to_int(), try other.to_int())
    ["unity", id] => :unity(try id.to_int())
    else => none
  }
}

// A vote counts for a figure, counts against it, or is left out of it.
pub type Weight = against | in_favor | left_out

pub data Line { vote: Vote, weight: Weight, note: Text }

// `labels` has a name for each Weight.
pub data Evidence {
  subject: Text,
  title: Text,
  share: Share,
  summary: Text,
  labels: [Text; 3],
  lines: List<Line>,
}

pub fn Evidence.lines_that_are(self, weight: Weight) -> List<Line> {
  @lines.filter(line => line.weight == weight)
}

// Returns none if the figure is about someone who isn't in the register.
pub fn evidence_for(figure: Figure, register: Register, analysis: Analysis) -> Evidence? {
  match figure {
    :attendance(id) => attendance(register, analysis, try analysis.standing(id))
    :simple_attendance(id) => simple_attendance(register, analysis, try analysis.standing(id))
    :loyalty(id) => loyalty(register, analysis, try analysis.standing(id))
    :agreement(id, other) => pair(analysis, try analysis.standing(id), try analysis.standing(other))
    :unity(id) => party_unity(analysis, try register.parties.get(id))
  }
}

fn weigh(is_counted: Bool, is_met: Bool) -> Weight {
  if not is_counted { :left_out } else if is_met { :in_favor } else { :against }
}

fn lines_of(
  register: Register,
  analysis: Analysis,
  own: Standing,
  weight: fn(Mark) -> Weight,
) -> List<Line> {
  analysis.history(own)
    .map(((vote, mark)) => Line { vote, weight: weight(mark), note: explain(register, mark) })
}

fn rank_sentence(rank: Int?, ranks: [Int?], minimum: Int) -> Text {
  place = rank else return "That's too few to be ranked, which takes {minimum}."
  joint = if ranks.count(other => other == place) > 1 { "joint " } else { "" }
  "That's {joint}{ordinal(place)} of {ranks.count(other => other is not none)} ranked."
}

fn attendance(register: Register, analysis: Analysis, own: Standing) -> Evidence {
  ranks = analysis.standings.map(it => it.attendance_rank)
  Evidence {
    subject: own.member.name,
    title: "Attendance",
    share: own.attendance,
    summary: "Took part in {fraction(own.attendance)} votes held while in office and not on leave. "
      + rank_sentence(own.attendance_rank, ranks, analysis.minimum),
    labels: ["Missed", "Attended", "Not counted"],
    lines: lines_of(register, analysis, own, mark => weigh(mark.was_expected(), mark.did_vote())),
  }
}

fn simple_attendance(register: Register, analysis: Analysis, own: Standing) -> Evidence {
  share = own.simple_attendance()
  Evidence {
    subject: own.member.name,
    title: "Attendance in a simple table",
    share,
    summary: "A simple table says {fraction(share)} votes. It's only here for comparison, since it "
      + "blames members for votes that they couldn't attend.",
    labels: ["Missed", "Attended", "Unfairly counted"],
    lines: lines_of(register, analysis, own, mark => weigh(mark.was_expected(), mark.did_vote())),
  }
}

fn loyalty(register: Register, analysis: Analysis, own: Standing) -> Evidence {
  ranks = analysis.standings.map(it => it.loyalty_rank)
  Evidence {
    subject: own.member.name,
    title: "Party loyalty",
    share: own.loyalty,
    summary: "Sided with the party of the day in {fraction(own.loyalty)} votes on which it had a position. "
      + rank_sentence(own.loyalty_rank, ranks, analysis.minimum),
    labels: ["Rebelled", "With party", "Not counted"],
    lines: lines_of(
      register,
      analysis,
      own,
      mark => weigh(mark.verdict is :loyal | :rebel, mark.verdict == :loyal),
    ),
  }
}

fn pair(analysis: Analysis, own: Standing, other: Standing) -> Evidence {
  share = agreement(own.marks, other.marks)
  lines = List.filled_by(analysis.votes.size, at => {
    (a, b) = (own.marks[at], other.marks[at])
    note = "{own.member.name}: {ballot_text(a)}. {other.member.name}: {ballot_text(b)}."
    Line { vote: analysis.votes[at], weight: weigh(both_voted(a, b), voted_alike(a, b)), note }
  })

  Evidence {
    subject: "{own.member.name} and {other.member.name}",
    title: "Agreement",
    share,
    summary: "Voted alike in {fraction(share)} votes in which both took part.",
    labels: ["Differed", "Alike", "Not counted"],
    lines,
  }
}

fn party_unity(analysis: Analysis, party: Party) -> Evidence {
  tallies = party_tallies(analysis, party.id)
  share = unity(tallies)
  lines = List.filled_by(tallies.size, at => Line {
    vote: analysis.votes[at],
    weight: weigh(has_position(tallies[at]), is_united(tallies[at])),
    note: "{position_with_count(tallies[at])}.",
  })

  Evidence {
    subject: party.name,
    title: "Unity",
    share,
    summary: "Had no rebels in {fraction(share)} votes on which it had a position.",
    labels: ["Had rebels", "United", "No position"],
    lines,
  }
}
