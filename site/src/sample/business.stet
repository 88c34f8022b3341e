// The bills that the Assembly of Vellmark has debated, and how each party leaned.

// `leanings` has a letter for each Bench in order, and then one for the independents: Y for aye, N
// for no and A to abstain. A small letter is a leaning that many resisted, and = is an even split.
pub data Sitting { day: Str, question: Str, leanings: Str }

pub data Measure { title: Str, summary: Str, sittings: List<Sitting> }

fn bill(title: Str, summary: Str, sittings: [(Str, Str, Str)]) -> Measure {
  Measure {
    title,
    summary,
    sittings: sittings.map(((day, question, leanings)) => Sitting { day, question, leanings }),
  }
}

pub fn measures() -> List<Measure> {
  [
    bill("Ferry Fares Bill", "Caps the price of a crossing to the outer islands.", [
      ("2025-02-11", "Second reading", "YYYYYNY"),
      ("2025-02-25", "Include freight", "NYYNYNY"),
      ("2025-03-11", "Review after two years", "YNNYYYN"),
      ("2025-03-25", "Final passage", "YYYYYnY"),
    ]),
    bill("Budget 2025", "Raises the harbor levy to pay for schools and sea walls.", [
      ("2025-04-08", "Second reading", "YYYYNNY"),
      ("2025-04-22", "Halve the harbor levy", "NNNnYYN"),
      ("2025-05-06", "Fund upland roads", "nNNNYYY"),
      ("2025-05-20", "Final passage", "YYYYANY"),
    ]),
    bill("Wolf Reintroduction Bill", "Returns two packs to the northern fells.", [
      ("2025-06-03", "Second reading", "yYYYNNN"),
      ("2025-06-17", "Compensate shepherds", "YYYYYYY"),
      ("2025-07-01", "Allow a yearly cull", "nNNNYYY"),
      ("2025-07-15", "Final passage", "yYY=NNN"),
    ]),
    bill("Deep Water Port Bill", "Dredges Heron Fen for a container terminal.", [
      ("2025-09-09", "Second reading", "yNNYYYN"),
      ("2025-09-23", "Protect the nesting grounds", "nYYYNNY"),
      ("2025-10-07", "Put it to a referendum", "nYYNYNY"),
      ("2025-10-14", "Final passage", "yNNYYYN"),
    ]),
    bill("Open Records Bill", "Publishes ministers' diaries and public contracts.", [
      ("2025-10-28", "Second reading", "YYYYYnY"),
      ("2025-11-04", "Exempt the cabinet", "YNNNNYN"),
      ("2025-11-18", "Register lobbyists", "yYYYNNY"),
      ("2025-11-25", "Final passage", "YYYYYyY"),
    ]),
    bill("Fair Rents Bill", "Ties rent increases in the capital to wages.", [
      ("2025-12-09", "Second reading", "YYYnYNY"),
      ("2025-12-16", "Exempt new buildings", "NNNYYYN"),
      ("2026-01-13", "Extend it to holiday lets", "YYYNyNY"),
      ("2026-01-27", "Final passage", "YYYnYNY"),
    ]),
    bill("Upland Wind Bill", "Licenses turbines on common grazing land.", [
      ("2026-02-10", "Second reading", "YYYYnNY"),
      ("2026-02-24", "Give parishes a veto", "NNYNYYY"),
      ("2026-03-10", "Share the profits locally", "YYYN=NY"),
      ("2026-03-24", "Final passage", "YYYY=NN"),
    ]),
    bill("Budget 2026", "Freezes the levy, and borrows to rebuild the railway.", [
      ("2026-04-07", "Second reading", "YYNYNNY"),
      ("2026-04-21", "Cap borrowing", "NNNyYYN"),
      ("2026-05-05", "Tax second homes", "YYYN=NY"),
      ("2026-05-19", "Final passage", "YyAYNNY"),
    ]),
    bill("Votes at Sixteen Bill", "Lowers the voting age for every election.", [
      ("2026-06-02", "Second reading", "YYYYNNN"),
      ("2026-06-16", "Local elections only", "NNNNYyY"),
      ("2026-06-30", "Teach civics from twelve", "YYYYYYY"),
      ("2026-07-14", "Final passage", "YYYYNnN"),
    ]),
    bill("Fishing Quotas Bill", "Cuts the herring catch by a third for five years.", [
      ("2026-09-08", "Second reading", "nYYYNYN"),
      ("2026-09-15", "Spare boats under ten meters", "Y=YYYNY"),
      ("2026-09-29", "Buy out licenses", "YYYNNNY"),
      ("2026-10-06", "Final passage", "yYYYNnN"),
    ]),
    bill("Sunday Trading Bill", "Lets large shops open on Sundays.", [
      ("2026-10-20", "Second reading", "NYYYNyY"),
      ("2026-10-27", "Double pay on Sundays", "YYYNYNY"),
      ("2026-11-03", "Leave it to each town", "nYYYYyY"),
      ("2026-11-17", "Final passage", "nNYYNyN"),
    ]),
    bill("Assisted Dying Bill", "Allows it for adults with under six months to live.", [
      ("2026-11-24", "Second reading", "yYYYNnY"),
      ("2026-12-01", "Require a judge's consent", "yNNnYYY"),
      ("2026-12-08", "Let doctors opt out", "YYYYYYY"),
      ("2026-12-15", "Final passage", "yYYy=nN"),
    ]),
  ]
}
