import ./rules/analysis { analyze }
import ./rules/model { Person, cast_in, counted_days, line_of, parliament_of }
import ./sample/sample { vellmark }

test "a figure reads back from its slug" (figure: Figure) {
  expect Figure.read(figure.slug()) == figure
}

test "the votes behind each of the sample's figures add up to it" {
  analysis = analyze(vellmark)
  for id, _ in vellmark.members {
    for figure in [Figure.attendance(id), :loyalty(id), :agreement(id, 13)] {
      evidence = evidence_for(figure, vellmark, analysis) else panic("they're both members")
      expect evidence.lines.size == vellmark.votes.size
      expect evidence.lines_that_are(:in_favor).size == evidence.share.part
      expect evidence.lines_that_are(:against).size == evidence.share.rest()
    }
  }
}

// Returns the group that each day's vote belongs in, by the model. Figures are about person 0.
fn modeled(figure: Figure, people: [Person], day: Int) -> Weight {
  (person, ballot) = (people[0], people[0].ballot(day))
  match figure {
    :attendance(_) | :simple_attendance(_) => {
      if not person.could_vote(day) { return :left_out }
      if ballot is none { :against } else { :in_favor }
    }
    :loyalty(_) => {
      line = line_of(people, person.party(day), day) else return :left_out
      if (ballot else return :left_out) == line { :in_favor } else { :against }
    }
    :agreement(_, other) => {
      theirs = people[other].ballot(day) else return :left_out
      if (ballot else return :left_out) == theirs { :in_favor } else { :against }
    }
    :unity(party) => {
      line = line_of(people, party, day) else return :left_out
      if cast_in(people, party, day).all(it => it == line) { :in_favor } else { :against }
    }
  }
}

test "every kind of figure lists the model's votes, and they add up to it" (people: [Person; 7]) {
  register = parliament_of(people, 1)
  analysis = analyze(register)
  for figure in [
    Figure.attendance(0), :simple_attendance(0), :loyalty(0), :agreement(0, 4), :unity(1),
    :unity(2),
  ] {
    evidence = evidence_for(figure, register, analysis) else panic("they're all in the register")
    expected = counted_days(people).map(day => (day, modeled(figure, people, day)))
    expect evidence.lines.map(it => (Int(it.vote.day.day), it.weight)) == expected
    expect evidence.share.part == expected.count(it => it.1 == :in_favor)
    expect evidence.share.whole
      == expected.count(it => it.1 != :left_out or figure is :simple_attendance(_))
  }
}

test "a slug that names no figure opens none" {
  for slug in ["", "loyalty", "loyalty.x", "loyalty.1.2", "agreement.1", "charm.1"] {
    expect Figure.read(slug) is none
  }
}
