// The short lists on the front page.
import icons { Icon }
import locale
import ../evidence { Figure }
import ../forms/date_dialog { DateDialog }
import ../parts/figure { Opens }
import ../parts/labels { Gauge, MemberLink, PartyLabel, party_class }
import ../rules/date_draft { DateDraft, draft_of }
import ../rules/highlights { has_lapses, latest_crossings, list_size, lowest, most_wronged }
import ../rules/share { Share }
import ../rules/standing { Standing }
import ../rules/vote { Verdict }
import ../state
import ../words { percent }

pub view Stories() {
  <div class="columns"><Wronged/><Crossings/></div>
  <div class="columns">
    <section class="absent">
      <hgroup>
        <h2>"Lowest attendance"</h2>
        <p>"These members were in office and not on leave, but didn't vote."</p>
      </hgroup>
      <LowestList is_loyalty={false}/>
    </section>
    <section class="rebels">
      <hgroup>
        <h2>"Most rebellious"</h2>
        <p>"These members sided least often with the party of the day."</p>
      </hgroup>
      <LowestList is_loyalty={true}/>
    </section>
  </div>
}

fn measured(standing: Standing, is_loyalty: Bool) -> Share {
  if is_loyalty { standing.loyalty } else { standing.attendance }
}

view LowestList(is_loyalty: Bool) {
  (all, minimum) = (state.analysis.standings, state.analysis.minimum)
  members = lowest(all, minimum, it => measured(it, is_loyalty))

  if members.is_empty() {
    <p class="muted">
      if has_lapses(all, minimum, it => measured(it, is_loyalty)) {
        "More than {list_size} members share the lowest record, so none is singled out."
      } else {
        "No ranked member stands out."
      }
    </p>
  }
  <ul class="list">
    for it in members key it.member.id {
      (id, party) = (it.member.id, it.member.parties.latest())
      <li class={party_class(party)}>
        <div><MemberLink id={id}/><small><PartyLabel party={party}/></small></div>
        <Opens figure={if is_loyalty { Figure.loyalty(id) } else { Figure.attendance(id) }}>
          <Gauge share={measured(it, is_loyalty)}/>
        </Opens>
      </li>
    }
  </ul>
}

fn excuses(standing: Standing) -> Text {
  [Verdict.out_of_office, Verdict.on_leave]
    .map(verdict => (verdict, standing.marks.count(mark => mark.verdict == verdict)))
    .filter(((_, count)) => count > 0)
    .map(((verdict, count)) => "{verdict.label} for {count.with_noun("vote", "votes")}")
    .join(" · ")
}

fn width_of(share: Share) -> F64 { F64(share.permille() else 0) / 10.0 }

view Wronged() {
  members = most_wronged(state.analysis)

  <section class="wronged">
    <hgroup>
      <h2>"Wronged by a simple table"</h2>
      <p>"What counting every vote would say of them, and what's fair."</p>
    </hgroup>
    if members.is_empty() {
      <p class="muted">"A simple table would be fair to everyone so far."</p>
    }
    <ul class="list">
      for it in members key it.member.id {
        (id, simple) = (it.member.id, it.simple_attendance())
        <li class={party_class(it.member.parties.latest())}>
          <div><MemberLink id={id}/>" "<small>"{excuses(it)} "</small></div>
          <span class="gap">
            <Opens figure={:simple_attendance(id)} class="muted">{percent(simple)}</Opens>
            <span class="track" aria-hidden="true">
              <span
                style.left="{width_of(simple)}%"
                style.width="{width_of(it.attendance) - width_of(simple)}%"
              ></span>
            </span>
            <Opens figure={:attendance(id)}><strong>{percent(it.attendance)}</strong></Opens>
          </span>
        </li>
      }
    </ul>
  </section>
}

view Crossings() {
  var editing: DateDraft? = none

  crossings = latest_crossings(state.register.members_by_name())

  <section class="crossings">
    <hgroup>
      <h2>"Crossing the floor"</h2><p>"Is a date wrong? Move it, and see whose figures change."</p>
    </hgroup>
    if crossings.is_empty() { <p class="muted">"Nobody has changed party."</p> }
    <ul class="list">
      for at, it in crossings key at {
        day = locale.date(it.to.since)
        <li>
          <div>
            <MemberLink id={it.member}/>
            <small>" "<PartyLabel party={it.from}/>" → "<PartyLabel party={it.to.party}/>" "</small>
          </div>
          <button
            class="small"
            aria-label="Correct {it.name}'s move on {day}"
            on.click={@editing = draft_of(it.member, :membership(it.to))}
          >
            {day}<Icon name={icons.pencil}/>
          </button>
        </li>
      }
    </ul>
    if @editing is some(draft) { <DateDialog initial={draft} on.close={@editing = none}/> }
  </section>
}
