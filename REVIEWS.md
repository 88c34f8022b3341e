# Reviews

## 2027-01-09, of 2c03207 (merging a duplicate)

There are two bugs. Both need a second tab, and a form that's left open in the first. I found no
wrong figure, and no wrong merge.

Each example starts from the two files under "Cases" in TICKET.md, imported into an empty register
in which 3 votes are needed to be ranked. All were seen in Chromium, on the built site.

### Bugs

**1. What's entered for one member is saved for another person.**

- Input: in tab A, open Q2, choose "Edit vote", and mark Eva Oak as No. In tab B, remove Eva Oak,
  and add Zed Fox, in Red from 2024-01-01. In tab A, save.
- Right: Zed has no ballot, since nobody entered one for him. README.md says that editing a vote
  changes only the ballots that were entered. The save should be refused, or should say that Eva's
  ballot can't be recorded.
- Seen: Zed has a No in Q2, is listed as "Rebelled", and has 1 rebellion and 0% loyalty. The form
  had moved the No to his row, with no warning.
- A merge does the same. Import Eve Oak (Hill, Blue, from 2024-01-01), and mark her as No in tab A.
  In tab B, merge her into Eva, and import Zed. After tab A saves, Zed is a rebel and Eva is absent.
- So does replacing the register. In tab A, choose "Record a vote" on Roads, give it a question, and
  mark all Red as Aye and all Blue as No. In tab B, restore the fictional parliament. Tab A then
  saves the vote under the Ferry Fares Bill, with ballots from six of Vellmark's members.
- Dates go astray too. In tab A, fill in a leave for Ben Roy for all of 2025, and in tab B restore
  the fictional parliament. The dialog's name changes to Hanne Brandt, and saving gives her the
  leave, which sets aside 20 of her ballots.

**2. A ballot that's been entered is lost, without a word, if another tab merges its member.**

- Input: in tab A, choose "Record a vote" on Roads, call it Q5, and mark Benjamin Roy and Cy Ash as
  Aye and Di Elm as No. The form says "Carried: 2 aye, 1 no". In tab B, merge Benjamin into Ben. In
  tab A, save.
- Right: Ben has the Aye and the vote is carried 2–1, or else the form says that Benjamin's ballot
  can't be saved. He voted, and the ticket gives his ballots to the member who stays.
- Seen: Benjamin's row goes and the form's total changes, with no warning. The page says "Saved the
  vote.", Q5 is lost 1–1, and Ben is absent from it.
- A correction is lost in the same way. If tab A changes Benjamin's Aye in Q3 to No, the save is
  said to have worked, and Ben still has the Aye.

### For the owner to decide

The first four follow from choices or limits in README.md, but could hurt someone.

1. **Should a merge be remembered by later imports?** Merge Benjamin into Ben, and import both files
   again. Benjamin is back, his ballots count twice, and Q3 goes from 2–3 to 3–3. The previews show
   him as new and the changed results, but nothing says that he was merged. Without the list, a roll
   call is refused for as long as its source calls him Benjamin.
2. **Should a merge make up a spell as an independent?** Correct the membership of Ann Lee of North
   East to Red from Jul 15. Her page warns that it begins late. Merge the other Ann, who's also Red.
   She's now Red, Independent from Jun 1, and Red from Jul 15, as previewed. The warning has gone,
   and the front page has her crossing the floor twice. The ticket could also be read as making the
   two Red memberships one.
3. **Should a leave with no last day outlast its own record's term?** Give Ann Lee of North, whose
   term ended on Mar 31, such a leave from Mar 1, and merge her. It now covers the second term too,
   so her absence from Q4 is excused, and she has 100% and no rank. The preview shows the leave and
   those figures, but warns only of the one ballot that's set aside.
4. **Should a merge's preview say who else is affected?** Add a vote in which Ben and Benjamin vote
   Aye and Cy votes No, and merge the two. Red now has no position, so Cy loses his rebellion, and
   goes from 5th to 1st for loyalty. The preview gives the vote's new result, but doesn't name Cy.
5. **Should the vote's form show constituencies?** Import a second Cy Ash, of Vale, in Red. The form
   has two rows that both read "Cy Ash". That's where a refused merge's ballots are to be corrected.

### Tried, with nothing wrong

- 200 random merges through the dialog, in two time zones, against a separate model. The 74
  refusals were right, and so were the other 126's dates, ballots, reasons, figures' CSV and Undo.
- Double clicks, Enter, Escape and Back in dialogs, a frozen tab, a tab that Back restores, and full
  storage. Typed dates such as Feb 30 and the year 20244, and odd minimums.
- 25 odd spreadsheets, with stray quotes, other line ends, UTF-16, repeated rows and names in other
  scripts. 15 odd register files: cut short, doubled, or with repeated, negative or huge ids.
- 650 members with 400 votes, and 100 with 3,000. Previewing the import took up to 4 s, and no other
  step took 2 s.

## 2027-01-09, of 402dac0 (a second look, at the screens and corrections)

The code is the same as in the review above, so its two bugs are still open. I looked at what it
didn't: what's drawn for a long record, the correction dialog, the tables and the addresses. There
are three more bugs, all in one tab. None loses data or gives a wrong number.

Examples start from the same two files, unless they say otherwise. All were seen in Chromium, on the
built site, in a window 1,280 pixels wide.

### Bugs

**1. With a few hundred votes, a party's No is drawn as Aye. With more, no vote is drawn.**

- Input: import 246 more votes, in each of which Cy Ash votes aye and Di Elm votes no, and open
  Parties. Then import 350 more, and open Parties and Cy's page.
- Right: Blue's squares are hollow, as the key gives No, and Red's are solid. Parties says "Each
  square is a vote". README.md counts 200 votes as one year, and reports on a register of 400.
- Seen, with 250 votes: Blue's squares are as solid as Red's, so by the key Blue voted Aye every
  time. At a phone's width of 390 pixels, that happens with 100 votes.
- Seen, with 600: there are no squares on Parties, under Cy's "Vote by vote", or in his correction
  dialog, where the slider is meant to move between them. The keys remain, and nothing says why. A
  window of 1,920 pixels doesn't help, and on a phone a member's squares are gone by 450 votes.

**2. In a large register, typing a leave's reason can hold up the page for over a minute.**

- Input: take 650 members and 400 votes, with 85% turnout and two parties that have no rebels. For a
  member who never missed a vote, add a leave of one month. Enter its dates, and then type the
  reason "Attending the NATO Parliamentary Assembly", at five letters a second.
- Right: the field keeps up, and is done in 8 s, as it is if the reason is typed before the dates.
  A reason changes no figure. README.md gives 2.3 s for previewing such a leave.
- Seen: it took 68 s, with the page stalling for about 1.6 s at each letter. For an ordinary member,
  among five parties that have a few rebels, it took 19 s. No letter was lost.

**3. A long party name is drawn under or over its neighbors.**

- Input: rename Red to "Social Democratic and Labour Party", and open Q1. Then rename it to "Group
  of the Progressive Alliance of Socialists and Democrats in the European Parliament", and choose
  "Edit vote".
- Right: each party's name and position can be read, and are in its own column.
- Seen: the first name's end is hidden by its position. The second runs off the page. In the form
  it's printed over "Blue", which can't be read, and its No stands in Blue's column, beside Blue's
  Aye.

### For the owner to decide

The first three follow from choices in README.md, but could hurt someone.

1. **Should changing a vote's date warn of the ballots that it drops?** The form opens on today.
   Choose "Record a vote", mark all Red as Aye and all Blue as No, and only then set the date to
   Mar 1, 2024. "Lost: 3 aye, 3 no" becomes "Carried: 3 aye, 2 no", with no warning. The No of Ann
   Lee of North East is dropped, and Ann Lee of North, who was then Red, is saved as absent.
2. **Should a party of one be ranked for loyalty?** Its member can't rebel, so three ballots of any
   kind give them 100% and joint 1st place.
3. **Is 1 aye, 1 no and 3 abstentions an even split?** Both members who took a side are named as
   rebels. Method says that if a party "split evenly", nobody is a rebel, so they could dispute it.
4. **Should a membership that hasn't begun give a member's party?** Give Cy one in Blue from 2042, a
   slip for 2024. The preview says "Nobody's figures change". His page's heading and the figures'
   CSV then call him Blue, though he's Red today and in every vote.

### Tried, with nothing wrong

- 94 random corrections to terms, leaves and memberships, by field and by slider, against a separate
  model. Each preview had the right members, figures, ranks and companions, the right number of
  changed positions, and the right parties for unity. The saved member's companions, and the counts
  behind their attendance and loyalty, were right too.
- Dates typed a key at a time, half-typed and with short years, and the years 1 and 9999 in a list.
- The tables' search, filters and pages, with odd party names, and after a rename or a new register.
  Markup and formulas in names. 13 odd addresses, and Back through figures and between members.
- Four browser languages and time zones, blocked storage, going offline, and a register that's
  downloaded, replaced and opened again.
- 50 saves and 50 Undos with 650 members and 650 votes, which gave back the same register.
