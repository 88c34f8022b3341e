import ../rules/register { Color }
import ../testing/builders { jan, vote_on }
import ../testing/four_reds { four_reds }
import ../testing/imports { five_members, imported, preview_of, problems_of }
import ../words { party_name }

fn list_of(rows: [Text]) -> Text { "Member,Constituency,Party,From,To\n{rows.join("\n")}" }

fn careers(register: Register) -> List<Text> {
  register.members.values().map(member => {
    terms = member.terms.map(it => "{it.first}..{it.last.map(day => "{day}") else ""}")
    parties = member.parties.memberships.map(it => "{party_name(register, it.party)} {it.since}")
    "{member.name}/{member.constituency}: {(terms + parties).join(", ")}"
  })
}

test "spells in any order become terms and memberships" {
  preview = preview_of(imported([]), five_members)
  expect careers(preview.outcome.after) == [
    "Ann Lee/North: 2024-01-01.., Red 2024-01-01",
    "Ben Roy/South: 2024-01-01.., Red 2024-01-01, Blue 2024-04-01",
    "Émile Fox/East: 2024-01-01.., Red 2024-01-01",
    "Jo Day/Hill: 2024-01-01.., Blue 2024-01-01",
    "Jo Day/Vale: 2024-04-01.., Independent 2024-04-01",
  ]
  expect preview.notes == [4, 5].map(member => Note { member, finding: :namesake })
}

test "one day between spells makes two terms, and records take their first spelling" {
  register = imported([
    list_of([
      " Kit  Oak ,West,GRÜN,2024-03-01,9999-12-31",
      "KIT OAK,west,Grun,2024-02-01,2024-02-28",
      "kit oak,WEST,independent,2024-01-31,2024-01-31",
    ]),
  ])
  expect careers(register) == [
    "Kit Oak/West: 2024-01-31..2024-02-28, 2024-03-01..9999-12-31, Independent 2024-01-31, GRÜN 2024-02-01",
  ]
}

test "new parties get unused colors while those last" {
  rows = List.filled_by(8, at => "Member {at},,Party {at},2024-01-01,")
  colors = preview_of(four_reds(), list_of(rows)).outcome.after.parties.values().map(it => it.color)
  expect colors.size == 10 and Color.all.all(color => colors[..9].has(color))
}

test "a member on record stays as they are, and is named if the file disagrees" {
  (rows, terms, parties) = each(
    ("ANN,,red,2024-01-01,", false, false),
    ("Ann,,Red,2024-01-01,2024-01-31\nAnn,,Red,2024-02-01,", false, false),
    ("Ann,,Red,2024-01-01,2030-01-01", true, false),
    ("Ann,,Red,2024-01-02,", true, false),
    ("Ann,,Red,2024-01-01,2024-01-31\nAnn,,,2024-02-01,", false, true),
    ("Ann,,Gold,2024-02-01,", true, true),
  )
  preview = preview_of(four_reds(), list_of([rows]))
  expect preview.outcome.after == four_reds()
  expect preview.notes.has(Note { member: 0, finding: :other_terms }) == terms
  expect preview.notes.has(Note { member: 0, finding: :other_parties }) == parties
}

test "a newcomer's namesake may be on record, and they miss only the votes that count" {
  var register = four_reds()
  register.put_vote(vote_on(5, ""))
  expect preview_of(register, list_of(["ann,North,Red,2024-04-01,", "Zed,,Red,2024-04-02,"])).notes
    == [Note { member: 4, finding: :namesake }, Note { member: 4, finding: :absent(1) }]
}

test "every problem in a list is found" {
  var register = four_reds()
  register.put_party(Party { id: 3, name: "BLUE", color: :teal })
  register.put_member(Member { id: 9, name: "Cý" })
  expect problems_of(register, list_of([
    ",,Red,,2024-02-30",
    "Kit,West,Blue,2024-01-01,2024-02-29",
    "Kit,West,Red,2024-02-29,2024-03-01",
    "Kit,West,Red,2024-03-02,",
    "Kit,East,Red,2024-01-02,2024-01-01",
    "Cy,,Red,2024-01-01,",
    "Ann,,Red,2024-05-01,2024-05-01",
    "Ann,,Red,2024-01-01,",
    "Ann,,Red,2024-03-01,2024-03-01",
    "Lou,,Red,soon,soon",
  ]))
    == [
      "2: From is empty.",
      "2: “2024-02-30” isn't a date such as 2024-03-01.",
      "2: Member is empty.",
      "3: Blue fits 2 parties in the register.",
      "3 4: The spells of Kit of West overlap on 2024-02-29.",
      "6: The spell ends before it begins.",
      "7: Cy fits 2 members in the register.",
      "8 9 10: The spells of Ann overlap on 2024-03-01.",
      "11: “soon” isn't a date such as 2024-03-01.",
    ]
}

type Day = Int where 1 <= it <= 8
type Length = Int where 0 <= it <= 2
type Side = red | gold | independent

// A row of a list, in January 2025. With no `length`, it runs on.
data Stint { is_kit: Bool, is_west: Bool, side: Side, first: Day, length: Length? }

fn Stint.covers(self, day: Int) -> Bool { @first <= day <= @first + (@length else 99) }

fn Stint.who(self) -> Text {
  "{if @is_kit { "kit" } else { "lou" }},{if @is_west { "west" } else { "" }}"
}

fn file_of(stints: [Stint]) -> Text {
  list_of(stints.map(it => {
    row = "{it.who()},{it.side.name},{jan(it.first)},{it.length.map(n => "{jan(it.first + n)}") else ""}"
    if it.first % 2 == 0 { row.upper_ascii() } else { row }
  }))
}

// The sides that the rows give someone on each day from the 1st to the 12th.
fn calendar(stints: [Stint], who: Str) -> List<List<Text>> {
  List.filled_by(
    12,
    at => stints.filter(it => it.who() == who and it.covers(at + 1)).map(it => Text(it.side.name)),
  )
}

fn has_overlap(stints: [Stint]) -> Bool {
  stints.any(it => calendar(stints, it.who()).any(sides => sides.size > 1))
}

fn without_overlaps(stints: [Stint]) -> List<Stint> {
  var kept = List<Stint>()
  for it in stints {
    if not has_overlap(kept + [it]) { kept.push(it) }
  }

  kept
}

test "a list is refused just when it has someone twice on one day" (stints: [Stint; 3]) {
  expect problems_of(imported([]), file_of(stints)).is_empty() == not has_overlap(stints)
}

test "two lists are imported as a plain calendar says" (lists: [[Stint; 6]; 2]) {
  (first, second) = (without_overlaps(lists[0]), without_overlaps(lists[1]))
  before = imported([file_of(first)])
  again = preview_of(before, file_of(first))
  expect again.outcome.after == before and again.notes.is_empty()

  preview = preview_of(before, file_of(second))
  after = preview.outcome.after
  kept = first.list() + second.filter(it => not first.any(other => other.who() == it.who()))
  expect after.members.size == Set.of(kept.map(it => it.who())).size
  expect after.parties.size == [Side.red, Side.gold].count(side => kept.any(it => it.side == side))
  for id, member in after.members {
    who = "{member.name},{member.constituency}".lower_ascii()
    (days, other) = (calendar(kept, who), calendar(second, who))
    var has_other_terms = false, has_other_parties = false
    for at, sides in days {
      party = party_name(after, member.parties.party_on(jan(at + 1))).lower_ascii()
      expect sides == List.filled(member.terms.count(it => it.covers(jan(at + 1))), party)
      if sides.size != other[at].size { has_other_terms = true }
      if other[at].any(it => it != party) { has_other_parties = true }
    }

    expect member.terms.size == days.chunks_by(it => it.size).count(run => run[0].size == 1)
    expect member.parties.memberships.size == days.flatten().chunks_by(it => it[..]).size
    expect preview.notes.has(Note { member: id, finding: :other_parties }) == has_other_parties
    expect preview.notes.has(Note { member: id, finding: :other_terms })
      == (has_other_terms and second.any(it => it.who() == who))
  }
}
