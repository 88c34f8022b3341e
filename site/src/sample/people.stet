// The parties and members of the Assembly of Vellmark, which is fictional.
import ../rules/register { Color }

pub table Bench | title: Str         | color: Color {
  harbor        | "Harbor Labor"     | :red
  orchard       | "Orchard Greens"   | :green
  tide          | "New Tide"         | :violet
  lantern       | "Lantern Liberals" | :gold
  highland      | "Highland League"  | :teal
  charter       | "Charter Union"    | :blue
}

pub const opening_day = "2025-02-03"

// `absence` and `dissent` are chances in a hundred. A leave is its first day, last day and reason.
pub data Person {
  name: Str,
  constituency: Str,
  bench: Bench?,
  absence: Int,
  dissent: Int,
  from: Str = opening_day,
  until: Str? = none,
  leave: (Str, Str, Str)? = none,
  moves: List<(Str, Bench?)> = [],
}

fn person(name: Str, constituency: Str, bench: Bench?, absence: Int, dissent: Int) -> Person {
  Person { name, constituency, bench, absence, dissent }
}

pub fn people() -> List<Person> {
  [
    person("Marit Solvang", "Old Quay", :harbor, 2, 0),
    person("Declan Oyelaran", "Ropewalk", :harbor, 7, 2),
    person("Hanne Brandt", "Saltmarket", :harbor, 5, 1),
    person("Osric Vane", "Foundry Hill", :harbor, 6, 17),
    person("Priya Thorne", "Netmakers", :harbor, 9, 2),
    person("Jonas Whitlock", "Dry Dock", :harbor, 24, 3),
    person("Celia Marsh", "Eastgate", :harbor, 4, 5),
    person("Bruno Adeyemi", "Coalstaithe", :harbor, 12, 1),
    person("Ruth Lindqvist", "Tanners Row", :harbor, 8, 7),
    person("Yusuf Carrick", "Ferry Bank", :harbor, 6, 0),
    Person {
      ..person("Amara Quill", "Mill Lane", :harbor, 0, 2),
      leave: ("2025-09-01", "2026-04-30", "Parental leave"),
    },
    Person { ..person("Walter Penhale", "Gull Point", :harbor, 10, 1), until: "2025-11-30" },
    Person { ..person("Ines Calloway", "Gull Point", :harbor, 0, 4), from: "2026-02-02" },
    Person {
      ..person("Sunniva Roe", "North Pier", :harbor, 3, 12),
      moves: [("2025-10-20", :tide)],
    },
    Person { ..person("Felix Okonkwo", "Lockside", :harbor, 8, 9), moves: [("2025-10-20", :tide)] },
    person("Linnea Frost", "Applegarth", :orchard, 3, 2),
    person("Mateo Birch", "Fernhollow", :orchard, 9, 6),
    person("Odile Nakamura", "Weir Meadows", :orchard, 5, 1),
    person("Rowan Teague", "Heron Fen", :orchard, 14, 9),
    Person {
      ..person("Kofi Lindgren", "Cider Vale", :orchard, 4, 2),
      leave: ("2026-05-01", "2026-10-15", "Medical leave"),
    },
    person("Beatrix Hale", "University", :lantern, 3, 1),
    person("Anselm Duarte", "Printers Ward", :lantern, 11, 5),
    person("Noor Fairweather", "Observatory", :lantern, 6, 3),
    person("Casimir Bell", "Theater Square", :lantern, 36, 6),
    person("Thea Marchetti", "Canal Side", :lantern, 7, 11),
    person("Emeka Strand", "Lamplighters", :lantern, 5, 0),
    Person {
      ..person("Imogen Sayle", "West Strand", :lantern, 5, 10),
      moves: [("2025-12-01", none), ("2026-04-13", :tide)],
    },
    person("Torvald Grieve", "High Fell", :highland, 2, 0),
    person("Morag Ashdown", "Glen Arran", :highland, 2, 3),
    person("Eskil Dunmore", "Slate Pass", :highland, 3, 2),
    person("Freya Kincaid", "Three Tarns", :highland, 2, 4),
    Person {
      ..person("Tobias Renn", "Drovers Moor", :highland, 0, 6),
      moves: [("2026-03-02", :charter)],
    },
    person("Cordelia Ashworth", "Crown Park", :charter, 3, 0),
    person("Magnus Everly", "Exchange", :charter, 8, 1),
    person("Lucian Pryce", "Beacon Downs", :charter, 43, 2),
    person("Henrietta Voss", "Abbey Green", :charter, 5, 14),
    person("Rafael Sterne", "Goldsmiths", :charter, 10, 2),
    person("Wilhelmina Achebe", "Southdown", :charter, 4, 1),
    person("Piers Holloway", "Kingsmead", :charter, 17, 4),
    person("Saskia Wren", "Market Cross", :charter, 6, 6),
    person("Idris Blackwood", "Longacre", :charter, 9, 0),
    Person {
      ..person("Greta Salazar", "Fort Vell", :charter, 3, 2),
      leave: ("2025-04-01", "2025-07-31", "Reserve service"),
    },
    Person { ..person("Alaric Munro", "Hunters Chase", :charter, 13, 3), until: "2026-09-30" },
    Person { ..person("Juno Farrow", "Hunters Chase", :charter, 0, 0), from: "2026-11-09" },
    person("Ezra Tolliver", "Outer Skerries", none, 12, 0),
  ]
}
