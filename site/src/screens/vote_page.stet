// One vote: the chamber, each party's position and every ballot.
import fields
import icons { Icon }
import locale
import extra/data_table { DataTable, column }
import ../forms/vote_dialog { VoteDialog }
import ../layout { Layout }
import ../parts/chamber { Chamber }
import ../parts/labels { MemberLink, PartyLabel }
import ../parts/missing { Missing }
import ../rules/division { Bench, Division, Voter, division_of }
import ../rules/vote_draft { draft_of }
import ../state
import ../words { ballot_text, bill_title, party_name, position_text, tally_text, vote_title }

pub view VotePage(id: Int) at "/votes/{id}" in Layout {
  var is_editing = false

  if state.votes.find_where(vote => vote.id == id) is some(at) {
    vote = state.votes[at]
    <title>"{vote_title(state.register, vote)} · Voting Record"</title>
    <header>
      <hgroup>
        <h1>{vote.question}</h1>
        <p>"{bill_title(state.register, vote)} · {locale.date(vote.day, :long)}"</p>
      </hgroup>
      <div class="row">
        <Neighbors at={at}/>
        <button on.click={@is_editing = true}><Icon name={icons.pencil}/>"Edit vote"</button>
      </div>
    </header>
    if vote.counts() {
      <Count division={division_of(vote, state.register)}/>
    } else {
      <p class="empty">
        "No ballots are on record, so this vote doesn't count yet. Edit it to enter them."
      </p>
    }
    if @is_editing {
      <VoteDialog key={id} initial={draft_of(vote)} on.close={@is_editing = false}/>
    }
  } else {
    <Missing what="vote"/>
  }
}

view Count(division: Division) {
  if not division.set_aside.is_empty() { <SetAside voters={division.set_aside}/> }
  <div class="columns">
    <div class="wide"><Chamber division={division}/></div>
    <ul class="list benches" aria-label="Party positions">
      for at, bench in division.benches key at { <BenchRow bench={bench}/> }
    </ul>
  </div>
  <section><h2>"Every ballot"</h2><Ballots division={division}/></section>
}

view Neighbors(at: Int) {
  if state.votes.get(at - 1) is some(vote) {
    <a class="button ghost" href="/votes/{vote.id}"><Icon name={icons.chevron_left}/>"Earlier"</a>
  }
  if state.votes.get(at + 1) is some(vote) {
    <a class="button ghost" href="/votes/{vote.id}">"Later"<Icon name={icons.chevron_right}/></a>
  }
}

view SetAside(voters: [Voter]) {
  names = locale.list(voters.map(it => "{it.name} ({it.mark.verdict.label.lower_ascii()})"))

  <p class="alert warning">
    "{voters.size.with_noun("ballot is", "ballots are")} set aside, since the register says that "
    "{names} couldn't attend. The result includes {if voters.size == 1 { "it" } else { "them" }}, "
    "but no party's count or member's figures do. Either the ballot or the dates need correcting."
  </p>
}

view BenchRow(bench: Bench) {
  rebels = bench.rebels()

  <li>
    <div>
      <PartyLabel party={bench.party}/>
      <small class="count">{tally_text(bench.tally)}</small>
      if not rebels.is_empty() {
        <small class="rebels">"Rebelled: {rebels.map(it => it.name).join(", ")}"</small>
      }
    </div>
    if bench.party is not none {
      <span class="badge position" class.warning={bench.tally.position() is none}>
        {position_text(bench.tally)}
      </span>
    }
  </li>
}

pub data BallotRow { id: Int, name: Text, party_id: Int?, party: Text, ballot: Text, verdict: Text }
pub BallotRow is fields.Fields

fn row_of(voter: Voter) -> BallotRow {
  party_id = voter.mark.seat.party
  BallotRow {
    id: voter.id,
    name: voter.name,
    party_id,
    party: party_name(state.register, party_id),
    ballot: ballot_text(voter.mark),
    verdict: voter.mark.verdict.label,
  }
}

view Ballots(division: Division) {
  live columns = [
    column("name", "Member"),
    column("party", "Party that day", filter: true),
    column("ballot", "Ballot", filter: true),
    column("verdict", "Counted as", filter: true),
  ]
  live table = data_table.table(division.voters().map(row_of), row => "{row.id}", @columns)

  <DataTable table={@table} label="Ballots" empty="Nobody was in office on this day.">
    view cell(row, field) {
      match field {
        "name" => <MemberLink id={row.id}/>
        "party" => <PartyLabel party={row.party_id}/>
        else => "{@table.cell_text(row, field)}"
      }
    }
  </DataTable>
}
