// Each party's position on every vote, and how often it held together.
import icons { Icon }
import ../forms/party_dialog { PartyDialog }
import ../layout { Layout }
import ../parts/figure { Opens }
import ../parts/labels { Gauge, PartyLabel, party_class }
import ../rules/register { Party }
import ../rules/tally { Tally }
import ../rules/unity { has_position, is_united, party_tallies, unity }
import ../rules/vote { Vote }
import ../state
import ../words { dated_vote_title, position_with_count }

table Stance | label: Str {
  aye        | "Aye"
  no         | "No"
  abstain    | "Abstain"
  split      | "No position"
  silent     | "Nobody voted"
}

fn stance_of(tally: Tally) -> Stance {
  match tally.position() {
    some(:aye) => :aye
    some(:no) => :no
    some(:abstain) => :abstain
    none => if tally.total() == 0 { :silent } else { :split }
  }
}

pub view Parties() at "/parties" in Layout {
  var is_adding = false

  <title>"Parties · Voting Record"</title>
  <header>
    <hgroup>
      <h1>"Parties"</h1>
      <p>
        "A party's position is what more than half of its voting members did. Its unity is how often "
        "it had one and nobody rebelled. Each square is a vote, from the first to the latest."
      </p>
    </hgroup>
    <button on.click={@is_adding = true}><Icon name={icons.plus}/>"Add a party"</button>
  </header>
  if state.register.parties.size == 0 {
    <p class="empty">"There are no parties yet."</p>
  } else {
    <div>
      <Key/>
      <ul class="parties">
        for id, party in state.register.parties key id { <PartyRow party={party}/> }
      </ul>
    </div>
  }
  if @is_adding {
    <PartyDialog key="new" party={none} on.close={@is_adding = false}/>
  }
}

view Key() {
  <p class="key" aria-hidden="true">
    for stance in Stance.all {
      <span><span class="square" data-stance={stance.name}></span>{stance.label}</span>
    }
    <span><span class="square has-rebels" data-stance="aye"></span>"Had rebels"</span>
  </p>
}

view PartyRow(party: Party) {
  var is_editing = false
  live tallies = party_tallies(state.analysis, party.id)

  <li class={party_class(party.id)}>
    <div class="row">
      <h2><PartyLabel party={party.id}/></h2>
      <button class="ghost icon" aria-label="Edit {party.name}" on.click={@is_editing = true}>
        <Icon name={icons.pencil}/>
      </button>
      <span class="end unity">
        <span class="muted">"Unity"</span>
        <Opens figure={:unity(party.id)}><Gauge share={unity(@tallies)}/></Opens>
      </span>
    </div>
    <div class="squares" aria-hidden="true">
      for at, vote in state.analysis.votes { <Square vote={vote} tally={@tallies[at]}/> }
    </div>
    if @is_editing {
      <PartyDialog party={party} on.close={@is_editing = false}/>
    }
  </li>
}

view Square(vote: Vote, tally: Tally) {
  tip = "{dated_vote_title(state.register, vote)}. {position_with_count(tally)}"

  <a
    class="square"
    class.has-rebels={has_position(tally) and not is_united(tally)}
    data-stance={stance_of(tally).name}
    data-tip={tip}
    aria-label={tip}
    href="/votes/{vote.id}"
    tabindex="-1"
  ></a>
}
