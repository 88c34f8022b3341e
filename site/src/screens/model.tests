// Reads the screens back on generated parliaments, and compares them with the plain model.
import test_tabs { css }
import ../rules/model { Day, Person, cast_in, counted_days, line_of, parliament_of, recorded }
import ../rules/share { Share }
import ../rules/tally { Choice }
import ../testing/page { open_with }
import ../words { percent }

with test_tabs

const sides: List<Int?> = [1, 2, none]

fn count_text(cast: [Choice]) -> Text {
  abstentions = cast.count(it => it == :abstain)
  "{cast.count(it => it == :aye)} aye, {cast.count(it => it == :no)} no"
    + if abstentions > 0 { ", {abstentions} abstained" } else { "" }
}

fn stance(people: [Person], party: Int, day: Int) -> Text {
  if line_of(people, party, day) is some(line) { return line.name }
  if cast_in(people, party, day).is_empty() { "silent" } else { "split" }
}

fn is_rebel(person: Person, people: [Person], day: Int) -> Bool {
  line_of(people, person.party(day), day) is some(line)
    and person.ballot(day) is some(own)
    and own != line
}

fn result_of(people: [Person], day: Int) -> (Text, Text) {
  cast = recorded(people, day)
  (ayes, noes) = (cast.count(it => it == :aye), cast.count(it => it == :no))
  outcome = if cast.is_empty() { "No ballots" } else if ayes > noes { "Carried" } else { "Lost" }
  (outcome, "{ayes}–{noes}")
}

test "a bill lists every vote with the model's result" (people: [Person; 7]) {
  expect open_with(parliament_of(people, 1), "/votes").texts(css(".result"))
    == [2, 3, 4, 5, 6, 7].map(day => result_of(people, day)).map(it => "{it.0} {it.1}")
}

test "a vote's page has the model's result, counts and rebels" (people: [Person; 7], day: Day) {
  tab = open_with(parliament_of(people, 1), "/votes/{day - 2}")
  if recorded(people, day).is_empty() {
    expect tab.screen().contains("doesn't count yet") and not tab.screen().contains("Absent")
    return
  }

  (outcome, score) = result_of(people, day)
  expect tab.texts(css(".score")) == ["{score} {outcome}"]

  seated = sides.filter(party => people.any(it => it.seated <= day and it.party(day) == party))
  expect tab.texts(css(".count")) == seated.map(party => count_text(cast_in(people, party, day)))
  expect tab.count(css(".seat .rebel")) == people.count(it => is_rebel(it, people, day))
}

test "the parties' squares have the model's positions and rebels" (people: [Person; 7]) {
  tab = open_with(parliament_of(people, 1), "/parties")
  for (party, color) in [(1, "red"), (2, "blue")] {
    expect tab.count(css("li.party-{color} .square")) == counted_days(people).size
    for day in counted_days(people) {
      square = ".party-{color} a[href='/votes/{day - 2}']"
      expect tab.attribute(css(square), "data-stance") == stance(people, party, day)
      expect (tab.count(css("{square}.has-rebels")) == 1)
        == people.any(it => it.party(day) == party and is_rebel(it, people, day))
    }
  }
}

// Returns how many votes a party was united in, and how many it had a position on.
fn unity_of(people: [Person], party: Int) -> (Int, Int) {
  days = [2, 3, 4, 5, 6, 7].filter(day => line_of(people, party, day) is not none)
  (days.count(day => Set.of(cast_in(people, party, day)).size == 1), days.size)
}

fn unity_text(unity: (Int, Int)) -> Text {
  (part, whole) = unity
  if whole == 0 { "no votes" } else { "{percent(Share { part, whole })} ({part} of {whole})" }
}

test "a preview has each party whose unity changes in the model" (people: [Person; 7], moves: Day) {
  set_time_limit(5m)
  var corrected = people
  corrected[0].moves = moves
  expected = [(1, "Red"), (2, "Blue")].filter_map(((party, name)) => {
    (was, now) = (unity_of(people, party), unity_of(corrected, party))
    if was == now { none } else { some("{name} {unity_text(was)} → {unity_text(now)}") }
  })

  tab = open_with(parliament_of(people, 1), "/members/0")
  tab.click(css(".dates li:nth-child(3) button"))
  tab.type("First day", "2025-01-0{moves}")
  expect tab.texts(css(".unity-change")) == expected
}
