// The front page: the chamber, vote by vote, and the stories in the figures.
import icons { Icon }
import ../layout { Layout }
import ../parts/chamber { Chamber }
import ../parts/labels { PartyLabel, VoteLink }
import ../parts/set_aside { SetAsideBallots }
import ../rules/division { division_of }
import ../rules/vote { Vote }
import ../state
import ./stories { Stories }

pub view Overview() at "/" in Layout {
  register = state.register

  <title>"{register.name} · Voting Record"</title>
  <SetAsideBallots members={state.analysis.standings}/>
  <div class="hero">
    <div class="lede">
      <p class="kicker">{register.name}</p>
      <h1>"Who turns up, and who breaks ranks"</h1>
      <p class="muted">
        "Members are measured only on the votes that they could have attended, against the party "
        "that they belonged to that day. Click any figure to see the votes behind it."
      </p>
      <div class="row counts">
        <a class="button primary" href="/members">
          {register.members.size.with_noun("member", "members")}
        </a>
        <a class="button" href="/votes">{register.votes.size.with_noun("vote", "votes")}</a>
        <a class="button" href="/parties">{register.parties.size.with_noun("party", "parties")}</a>
      </div>
      <p class="parties">
        for id, _ in register.parties key id { <PartyLabel party={id}/> }
      </p>
    </div>
    if state.analysis.votes.is_empty() {
      <FirstSteps/>
    } else {
      <Replay votes={state.analysis.votes}/>
    }
  </div>
  if not state.analysis.votes.is_empty() { <Stories/> }
}

view FirstSteps() {
  <div class="card">
    <h2>
      if state.votes.is_empty() { "No votes yet" } else { "No vote counts yet" }
    </h2>
    <ol>
      <li><a href="/parties">"Add the parties."</a></li>
      <li><a href="/members">"Add the members,"</a>" with the day that each took office."</li>
      <li><a href="/votes">"Add a bill,"</a>" and record its first vote's ballots."</li>
    </ol>
  </div>
}

// Shows the latest vote, until the person picks another or plays through them all.
view Replay(votes: [Vote]) {
  var chosen: Int? = none
  var is_playing = false
  live last = votes.size - 1
  live at = min(@chosen else @last, @last)

  task play {
    run while @is_playing

    if @at == @last { @chosen = 0 }
    while @at < @last {
      await sleep(900ms)
      @chosen = @at + 1
    }

    @is_playing = false
  }

  vote = votes.get(@at) else return

  <div class="replay">
    <Chamber division={division_of(vote, state.register)}/>
    <div class="controls">
      <button
        class="icon"
        aria-label={if @is_playing { "Pause" } else { "Play through the votes" }}
        on.click={@is_playing = not @is_playing}
      >
        <Icon name={if @is_playing { icons.pause } else { icons.play }}/>
      </button>
      <div>
        <VoteLink vote={vote}/>
        <input
          type="range"
          aria-label="Vote to show"
          min="0"
          max={@last}
          value={@at}
          on.input={(@chosen, @is_playing) = (value, false)}
        />
      </div>
    </div>
  </div>
}
