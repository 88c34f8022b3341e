// A parliament of four, in which one vote is enough to be ranked. Ann, Ben and Cy (members 0 to 2)
// are in office and Red from Jan 1, 2024, and Dee (3) is from Mar 15.
//
//                 Ann   Ben   Cy    Dee
//   Q1   Mar 1    aye   aye   no    .
//   Q2   Apr 1    aye   aye   aye   aye
import ../rules/member { newcomer }
import ../rules/register { Register }
import ../rules/vote { Vote }
import ./builders { in_2024, register_of, vote_on }

pub fn four_reds() -> Register {
  members = [
    newcomer(0, "Ann", in_2024(1, 1), 1),
    newcomer(1, "Ben", in_2024(1, 1), 1),
    newcomer(2, "Cy", in_2024(1, 1), 1),
    newcomer(3, "Dee", in_2024(3, 15), 1),
  ]
  votes = [
    Vote { ..vote_on(1, "YYN-"), id: 1, question: "Q1", day: in_2024(3, 1) },
    Vote { ..vote_on(1, "YYYY"), id: 2, question: "Q2", day: in_2024(4, 1) },
  ]
  register_of(members, votes)
}
