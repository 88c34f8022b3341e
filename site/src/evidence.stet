// The votes behind each figure, sorted into groups that add up to it.
import ./rules/analysis { Analysis }
import ./rules/companions { agreement, both_voted, voted_alike }
import ./rules/member { Member, could_attend }
import ./rules/register { Party, Register }
import ./rules/share { Share }
import ./rules/standing { Standing }
import ./rules/tally { Choice }
import ./rules/unity { has_position, is_united, party_tallies, united_means_no_rebels, unity }
import ./rules/vote { Mark, Vote, attended, has_majority, rebelled, sided_with_party }
import ./words { ballot_text, explain, fraction, ordinal, position_with_count }

// Each case holds the ids of those that the figure is about.
pub type Figure =
  | attendance(Int)
  | simple_attendance(Int)
  | loyalty(Int)
  | agreement(Int, Int)
  | unity(Int)

// How a figure is written in the page's address.
pub fn Figure.slug(self) -> Text {
  match self {
    :attendance(id) => "attendance.{id}"
    :simple_attendance(id) => "simple.{id}"
    :loyalty(id) => "loyalty.{id}"
    :agreement(id, other) => "agreement.{id}.{other}"
    :unity(id) => "unity.{id}"
  }
}

pub fn Figure.read(slug: Str) -> Figure? {
  match slug.split('.').list() {
    ["attendance", id] => :attendance(try id.to_int())
    ["simple", id] => :simple_attendance(try id.to_int())
    ["loyalty", id] => :loyalty(try id.to_int())
    ["agreement", id, other] => :agreement(try id.to_int(), try other.to_int())
    ["unity", id] => :unity(try id.to_int())
    else => none
  }
}

// A vote counts for a figure, counts against it, or is left out of it. A simple table leaves
// nothing out, so there `left_out` has the votes that it should have left out, and counts against
// the member.
pub type Weight = against | in_favor | left_out

pub data Line { vote: Vote, weight: Weight, note: Text }

// `labels` has a name for each Weight.
pub data Evidence {
  subject: Text,
  title: Text,
  share: Share,
  summary: Text,
  labels: [Text; 3],
  lines: List<Line>,
}

pub fn Evidence.lines_that_are(self, weight: Weight) -> List<Line> {
  claim identical(result, @lines.filter(line => line.weight == weight))

  @lines.filter(line => line.weight == weight)
}

spec fn Evidence.count(self, weight: Weight) -> Int { @lines.count(line => line.weight == weight) }

// Whether each vote is listed once, and the groups add up to the figure at the top.
spec fn Evidence.adds_up(self, votes: [Vote], is_simple: Bool) -> Bool {
  @lines.size == votes.size
    and (every at, vote in votes { identical(@lines[at].vote, vote) })
    and @share.part == @count(:in_favor)
    and @share.whole
      == @count(:in_favor) + @count(:against) + (if is_simple { @count(:left_out) } else { 0 })
}

// Whether the line is in the group that it should be.
spec fn Line.is_weighed(self, is_in_favor: Bool, is_against: Bool) -> Bool {
  (@weight == :in_favor) == is_in_favor and (@weight == :against) == is_against
}

spec fn Evidence.shows_attendance(self, member: Member) -> Bool {
  every line in @lines {
    took_part = attended(member, line.vote)
    line.is_weighed(took_part, could_attend(member, line.vote.day) and not took_part)
  }
}

spec fn Evidence.shows_loyalty(self, members: [Member], member: Member) -> Bool {
  every line in @lines {
    line.is_weighed(
      sided_with_party(members, member, line.vote),
      rebelled(members, member, line.vote),
    )
  }
}

spec fn Evidence.shows_agreement(self, a: Member, b: Member) -> Bool {
  every line in @lines {
    is_shared = attended(a, line.vote) and attended(b, line.vote)
    is_alike = line.vote.ballots.get(a.id) == line.vote.ballots.get(b.id)
    line.is_weighed(is_shared and is_alike, is_shared and not is_alike)
  }
}

// A party's unity is lost in just those votes in which one of its members is called a rebel.
spec fn Evidence.shows_unity(self, analysis: Analysis, party: Int) -> Bool {
  every at, line in @lines {
    had_position = any choice: Choice { has_majority(analysis.members(), line.vote, party, choice) }
    had_rebels = analysis.has_rebels(at, party)
    line.is_weighed(had_position and not had_rebels, had_rebels)
  }
}

// Returns none if the figure is about someone who isn't in the register.
pub fn evidence_for(figure: Figure, register: Register, analysis: Analysis) -> Evidence? {
  claim (result is not none) == match figure {
    :attendance(id) | :simple_attendance(id) | :loyalty(id) => analysis.standing(id) is not none
    :agreement(id, other) =>
      analysis.standing(id) is not none and analysis.standing(other) is not none
    :unity(id) => register.parties.has(id)
  }

  claim if result is some(it) { it.adds_up(analysis.votes, figure is :simple_attendance(_)) }

  // Each vote is in the right group, so the figure here is the one that was clicked.
  claim if result is some(it) {
    match figure {
      :attendance(id) => analysis.standing(id) is some(own)
        and it.shows_attendance(own.member)
        and it.share == own.attendance
      :simple_attendance(id) =>
        analysis.standing(id) is some(own) and it.shows_attendance(own.member)
      :loyalty(id) => analysis.standing(id) is some(own)
        and it.shows_loyalty(analysis.members(), own.member)
        and it.share == own.loyalty
      :agreement(id, other) => analysis.standing(id) is some(a)
        and analysis.standing(other) is some(b)
        and it.shows_agreement(a.member, b.member)
      :unity(id) => it.shows_unity(analysis, id)
    }
  }

  match figure {
    :attendance(id) => attendance(register, analysis, try analysis.standing(id))
    :simple_attendance(id) => simple_attendance(register, analysis, try analysis.standing(id))
    :loyalty(id) => loyalty(register, analysis, try analysis.standing(id))
    :agreement(id, other) => pair(analysis, try analysis.standing(id), try analysis.standing(other))
    :unity(id) => party_unity(analysis, try register.parties.get(id))
  }
}

fn weigh(is_counted: Bool, is_met: Bool) -> Weight {
  if not is_counted { :left_out } else if is_met { :in_favor } else { :against }
}

fn lines_of(
  register: Register,
  analysis: Analysis,
  own: Standing,
  weight: fn(Mark) -> Weight,
) -> List<Line> {
  analysis.history(own)
    .map(((vote, mark)) => Line { vote, weight: weight(mark), note: explain(register, mark) })
}

fn rank_sentence(rank: Int?, ranks: [Int?], minimum: Int) -> Text {
  place = rank else return "That's too few to be ranked, which takes {minimum}."
  joint = if ranks.count(other => other == place) > 1 { "joint " } else { "" }
  "That's {joint}{ordinal(place)} of {ranks.count(other => other is not none)} ranked."
}

fn attendance(register: Register, analysis: Analysis, own: Standing) -> Evidence {
  proved require analysis.includes(own)
  claim result.adds_up(analysis.votes, false) and result.shows_attendance(own.member)
  claim result.share == own.attendance

  prove own.attendance.part == own.marks.count(Mark.did_vote)
  prove own.attendance.whole == own.marks.count(Mark.was_expected)
  ranks = analysis.standings.map(it => it.attendance_rank)
  Evidence {
    subject: own.member.name,
    title: "Attendance",
    share: own.attendance,
    summary: "Took part in {fraction(own.attendance)} votes held while in office and not on leave. "
      + rank_sentence(own.attendance_rank, ranks, analysis.minimum),
    labels: ["Missed", "Attended", "Not counted"],
    lines: lines_of(register, analysis, own, mark => weigh(mark.was_expected(), mark.did_vote())),
  }
}

fn simple_attendance(register: Register, analysis: Analysis, own: Standing) -> Evidence {
  proved require analysis.includes(own)
  claim result.adds_up(analysis.votes, true) and result.shows_attendance(own.member)

  share = own.simple_attendance()
  Evidence {
    subject: own.member.name,
    title: "Attendance in a simple table",
    share,
    summary: "A simple table says {fraction(share)} votes. It's only here for comparison, since it "
      + "blames members for votes that they couldn't attend.",
    labels: ["Missed", "Attended", "Unfairly counted"],
    lines: lines_of(register, analysis, own, mark => weigh(mark.was_expected(), mark.did_vote())),
  }
}

fn loyalty(register: Register, analysis: Analysis, own: Standing) -> Evidence {
  proved require analysis.includes(own)
  claim result.adds_up(analysis.votes, false)
    and result.shows_loyalty(analysis.members(), own.member)
  claim result.share == own.loyalty

  ranks = analysis.standings.map(it => it.loyalty_rank)
  Evidence {
    subject: own.member.name,
    title: "Party loyalty",
    share: own.loyalty,
    summary: "Sided with the party of the day in {fraction(own.loyalty)} votes on which it had a position. "
      + rank_sentence(own.loyalty_rank, ranks, analysis.minimum),
    labels: ["Rebelled", "With party", "Not counted"],
    lines: lines_of(
      register,
      analysis,
      own,
      mark => weigh(mark.verdict is :loyal | :rebel, mark.verdict == :loyal),
    ),
  }
}

fn pair(analysis: Analysis, own: Standing, other: Standing) -> Evidence {
  proved require analysis.includes(own) and analysis.includes(other)
  claim result.adds_up(analysis.votes, false) and result.shows_agreement(own.member, other.member)

  share = agreement(own.marks, other.marks)
  lines = List.filled_by(analysis.votes.size, at => {
    (a, b) = (own.marks[at], other.marks[at])
    note = "{own.member.name}: {ballot_text(a)}. {other.member.name}: {ballot_text(b)}."
    Line { vote: analysis.votes[at], weight: weigh(both_voted(a, b), voted_alike(a, b)), note }
  })

  Evidence {
    subject: "{own.member.name} and {other.member.name}",
    title: "Agreement",
    share,
    summary: "Voted alike in {fraction(share)} votes in which both took part.",
    labels: ["Differed", "Alike", "Not counted"],
    lines,
  }
}

fn party_unity(analysis: Analysis, party: Party) -> Evidence {
  claim result.adds_up(analysis.votes, false) and result.shows_unity(analysis, party.id)

  tallies = party_tallies(analysis, party.id)
  prove every at, tally in tallies {
    is_united(tally) == (has_position(tally) and not analysis.has_rebels(at, party.id))
  } by {
    united_means_no_rebels(analysis, at, party.id, tally)
  }

  share = unity(tallies)
  lines = List.filled_by(tallies.size, at => Line {
    vote: analysis.votes[at],
    weight: weigh(has_position(tallies[at]), is_united(tallies[at])),
    note: "{position_with_count(tallies[at])}.",
  })

  Evidence {
    subject: party.name,
    title: "Unity",
    share,
    summary: "Had no rebels in {fraction(share)} votes on which it had a position.",
    labels: ["Had rebels", "United", "No position"],
    lines,
  }
}
