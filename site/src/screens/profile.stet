// One member's figures, record and companions.
import icons { Icon }
import ../evidence { Figure }
import ../forms/member_dialog { MemberDialog }
import ../forms/merge_dialog { MergeButton }
import ../layout { Layout }
import ../parts/figure { Opens }
import ../parts/labels { Gauge, MemberLink, PartyLabel, party_class }
import ../parts/late_membership { LateMembershipNotice }
import ../parts/missing { Missing }
import ../parts/set_aside { SetAsideBallots }
import ../parts/timeline { Timeline, TimelineKey }
import ../rules/standing { Standing }
import ../state
import ../words { fraction, percent, rank_text }
import ./dates { Dates }

pub view Profile(id: Int) at "/members/{id}" in Layout {
  var is_editing = false

  if state.analysis.standing(id) is some(standing) {
    member = standing.member
    <title>"{member.name} · Voting Record"</title>
    <header>
      <hgroup>
        <h1>{member.name}</h1>
        <p>
          <PartyLabel party={member.parties.latest()}/>
          if not member.constituency.is_blank() { " · {member.constituency}" }
        </p>
      </hgroup>
      <div class="row">
        if state.register.members.size > 1 { <MergeButton key={id} member={member}/> }
        <button on.click={@is_editing = true}><Icon name={icons.pencil}/>"Edit member"</button>
      </div>
    </header>
    <SetAsideBallots members={[standing]}/>
    <LateMembershipNotice analysis={state.analysis} id={id}/>
    <Figures standing={standing}/>
    <section>
      <h2>"Vote by vote"</h2>
      if standing.marks.is_empty() {
        <p class="muted">
          if state.votes.is_empty() {
            "No votes have been recorded yet."
          } else {
            "No vote counts yet."
          }
        </p>
      }
      <Timeline analysis={state.analysis} standing={standing}/>
      <TimelineKey standing={standing}/>
    </section>
    <div class="columns">
      <Dates member={member}/>
      <Companions standing={standing}/>
    </div>
    if @is_editing {
      <MemberDialog key={id} member={copy member} on.close={@is_editing = false}/>
    }
  } else {
    <Missing what="member"/>
  }
}

view Figures(standing: Standing) {
  id = standing.member.id
  simple = standing.simple_attendance()

  <dl class="stats">
    <Stat label="Attendance" figure={:attendance(id)} value={percent(standing.attendance)}>
      "{fraction(standing.attendance)} votes · {rank_text(standing.attendance_rank)}"
    </Stat>
    <Stat label="A simple table would say" figure={:simple_attendance(id)} value={percent(simple)}>
      "{fraction(simple)} votes"
    </Stat>
    <Stat label="Party loyalty" figure={:loyalty(id)} value={percent(standing.loyalty)}>
      "{fraction(standing.loyalty)} votes · {rank_text(standing.loyalty_rank)}"
    </Stat>
    <Stat label="Rebellions" figure={:loyalty(id)} value="{standing.rebellions()}">
      "against the party of the day"
    </Stat>
  </dl>
}

view Stat(label: Str, figure: Figure, value: Str, children: view()) {
  <div>
    <dt>{label}</dt>
    <dd><Opens figure={figure}>{value}</Opens></dd>
    <dd>children()</dd>
  </div>
}

view Companions(standing: Standing) {
  closest = state.analysis.closest_to(standing)

  <section class="companions">
    <h2>"Closest voting companions"</h2>
    if closest.is_empty() {
      <p class="muted">
        "Nobody has yet taken part in {state.register.minimum.with_noun("vote", "votes")} with this member."
      </p>
    }
    <ul class="list">
      for companion in closest {
        party = state.register.members.get(companion.id)?.parties.latest()
        <li class={party_class(party)}>
          <div><MemberLink id={companion.id}/><small><PartyLabel party={party}/></small></div>
          <Opens figure={:agreement(standing.member.id, companion.id)}>
            <Gauge share={companion.agreement}/>
          </Opens>
        </li>
      }
    </ul>
  </section>
}
