// An imported register in which two people have each been entered twice: Ann Lee, who changed
// seats, and Ben Roy, whose name has two spellings. It takes three votes to be ranked.
import test_tabs { BrowserTab }
import ../rules/register { Register }
import ./imports { imported }
import ./page { open_with }

pub const split_members = """
  Member,Constituency,Party,From,To
  Ann Lee,North,Red,2024-01-01,2024-03-31
  Ann Lee,North East,Blue,2024-06-01,
  Ben Roy,South,Red,2024-01-01,
  Benjamin Roy,South,Red,2024-01-01,
  Cy Ash,West,Red,2024-01-01,
  Di Elm,East,Blue,2024-01-01,
  Eva Oak,Hill,Blue,2024-01-01,
  """

pub const split_roll_call = """
  Date,Bill,Question,Member,Ballot
  2024-02-01,Roads,Q1,Ann Lee,aye
  2024-02-01,Roads,Q1,Ben Roy,no
  2024-02-01,Roads,Q1,Cy Ash,no
  2024-02-01,Roads,Q1,Di Elm,aye
  2024-02-01,Roads,Q1,Eva Oak,aye
  2024-04-15,Roads,Q2,Ben Roy,aye
  2024-04-15,Roads,Q2,Cy Ash,aye
  2024-04-15,Roads,Q2,Di Elm,no
  2024-07-01,Roads,Q3,Ann Lee,no
  2024-07-01,Roads,Q3,Benjamin Roy,aye
  2024-07-01,Roads,Q3,Cy Ash,aye
  2024-07-01,Roads,Q3,Di Elm,no
  2024-07-01,Roads,Q3,Eva Oak,no
  2024-08-01,Roads,Q4,Benjamin Roy,no
  2024-08-01,Roads,Q4,Cy Ash,no
  2024-08-01,Roads,Q4,Di Elm,aye
  2024-08-01,Roads,Q4,Eva Oak,aye
  """

pub const ann_of_north = 1
pub const ann_of_north_east = 2
pub const ben = 3
pub const benjamin = 4
pub const cy = 5
pub const di = 6
pub const eva = 7

pub fn split_register(more_files: [Text] = []) -> Register {
  var register = imported([Text(split_members), Text(split_roll_call)] + more_files.list())
  register.minimum = 3
  register
}

pub fn open_split(more_files: [Text] = []) -> BrowserTab {
  open_with(split_register(more_files), "/members")
}

// Presses one ballot's button, as in "Eva Oak: No", and leaves the form open.
pub fn edit_q2(tab: BrowserTab, ballot: Str) {
  tab.visit("/votes/2")
  tab.click("Edit vote")
  tab.click(ballot)
}

// Fills in a new vote on Sep 2, 2024, and leaves the form open.
pub fn record_q5(tab: BrowserTab, ballots: [Text]) {
  tab.visit("/votes")
  tab.click("Record a vote on Roads")
  tab.type("Question", "Q5")
  tab.type("Date", "2024-09-02")
  for label in ballots { tab.click(label) }
}
