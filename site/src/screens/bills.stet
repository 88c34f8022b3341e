// Every bill, with the votes that were held on it.
import icons { Icon }
import locale
import text_search
import ../forms/bill_dialog { BillDialog }
import ../forms/import_dialog { ImportButton }
import ../forms/vote_dialog { VoteDialog }
import ../layout { Layout }
import ../rules/register { Bill }
import ../rules/tally { Tally }
import ../rules/vote { Vote }
import ../rules/vote_draft { VoteDraft }
import ../state
import ../words { outcome }

// Returns the places of a bill's votes among all of them.
fn places_of(bill: Bill) -> List<Size> {
  votes = state.votes
  List.filled_by(votes.size, at => Size(at)).filter(at => votes[at].bill == bill.id)
}

// A bill that has had no vote yet comes first, and then those with the latest votes.
fn listed(search: Str) -> List<Bill> {
  state.register.bills.values()
    .filter(bill => text_search.contains("{bill.title} {bill.summary}", search.trim()))
    .sorted_by(bill => -(places_of(bill).last() else state.votes.size))
}

pub view Bills(edit search: Text = "") at "/votes" in Layout {
  var is_adding = false
  live bills = listed(@search)

  <title>"Bills and votes · Voting Record"</title>
  <header>
    <hgroup>
      <h1>"Bills and votes"</h1>
      <p>"Open a vote to see the chamber, each party's position and who rebelled."</p>
    </hgroup>
    <div class="row">
      <input
        type="search"
        aria-label="Search bills"
        placeholder="Search bills"
        value={edit @search}
      />
      <ImportButton/>
      <button on.click={@is_adding = true}><Icon name={icons.plus}/>"Add a bill"</button>
    </div>
  </header>
  if @bills.is_empty() {
    <p class="empty">
      if state.register.bills.size == 0 {
        "There are no bills yet."
      } else {
        "No bill matches that."
      }
    </p>
  }
  <div class="bills">
    for bill in @bills { <BillCard bill={bill}/> }
  </div>
  if @is_adding {
    <BillDialog key="new" bill={none} on.close={@is_adding = false}/>
  }
}

view BillCard(bill: Bill) {
  var is_editing = false
  var recording: VoteDraft? = none
  live places = places_of(bill)

  <article class="card">
    <header>
      <hgroup><h2>{bill.title}</h2><p>{bill.summary}</p></hgroup>
      <button class="ghost icon" aria-label="Edit {bill.title}" on.click={@is_editing = true}>
        <Icon name={icons.pencil}/>
      </button>
    </header>
    if @places.is_empty() { <p class="muted">"It hasn't come to a vote."</p> }
    <ul>
      for at in @places { <VoteRow at={at}/> }
    </ul>
    <button
      class="ghost small record"
      aria-label="Record a vote on {bill.title}"
      on.click={@recording = VoteDraft { bill: bill.id, day: locale.local_date(Clock.now()) }}
    >
      <Icon name={icons.plus}/>"Record a vote"
    </button>
    if @recording is some(draft) {
      <VoteDialog initial={draft} on.close={@recording = none}/>
    }
    if @is_editing { <BillDialog bill={bill} on.close={@is_editing = false}/> }
  </article>
}

fn rebels_in(vote: Vote) -> Int {
  at = state.analysis.votes.find_where(it => it.id == vote.id) else return 0
  state.analysis.standings.count(it => it.marks[at].verdict == :rebel)
}

view VoteRow(at: Size) {
  vote = state.votes.get(at) else return
  tally = vote.tally()
  rebels = rebels_in(vote)

  <li>
    <a href="/votes/{vote.id}">
      <span>
        <b>"{vote.question} "</b>
        <small>
          "{locale.date(vote.day)}" if rebels > 0 { " · {rebels.with_noun("rebel", "rebels")}" }
        </small>
      </span>
      <span class="result">
        " {outcome(tally)} {tally.ayes}–{tally.noes}"<Sides tally={tally}/>
      </span>
    </a>
  </li>
}

view Sides(tally: Tally) {
  <span class="sides" aria-hidden="true">
    <span class="ayes" style.flex-grow="{tally.ayes}"></span>
    <span class="noes" style.flex-grow="{tally.noes}"></span>
  </span>
}
