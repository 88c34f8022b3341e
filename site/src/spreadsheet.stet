// Everyone's figures as CSV, for a report or a newspaper. It has counts, which don't need rounding.
import csv
import ./rules/analysis { Analysis }
import ./rules/register { Register }
import ./words { party_name }

const headings: List<Text> = [
  "Member", "Constituency", "Latest party", "Could attend", "Attended", "Attendance rank",
  "With party", "Rebellions", "Loyalty rank",
]

fn rank_cell(rank: Int?) -> Text {
  if rank is some(place) { "{place}" } else { "" }
}

pub fn figures_csv(register: Register, analysis: Analysis) -> Text {
  var writer = csv.Writer.for_people(',', [:words, :words, :words])
  writer.write_row(headings)
  for it in analysis.standings {
    writer.write_row([
      "{it.member.name}",
      it.member.constituency,
      party_name(register, it.member.parties.latest()),
      "{it.attendance.whole}",
      "{it.attendance.part}",
      rank_cell(it.attendance_rank),
      "{it.loyalty.part}",
      "{it.rebellions()}",
      rank_cell(it.loyalty_rank),
    ])
  }

  // Excel needs this mark to read the file as UTF-8.
  "\u{feff}{writer.take_text()}"
}
