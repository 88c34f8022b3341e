// Shows whose figures a correction would change, and the votes that are the reason.
import ../parts/labels { PartyLabel }
import ../parts/late_membership { LateMembershipNotice }
import ../parts/set_aside { SetAsideWarning }
import ../rules/analysis { Analysis }
import ../rules/impact { Effect, Figures, Shift, effects, shifts, unity_changes }
import ../rules/share { Share }
import ../rules/vote { Verdict }
import ../state
import ../words { dated_vote_title, explain, fraction, percent, position_with_count, rank_text }

data Difference { key label: Text, before: Text, after: Text }

fn share_text(share: Share) -> Text {
  if share.whole == 0 { "no votes" } else { "{percent(share)} ({fraction(share)})" }
}

fn differences(before: Figures, after: Figures) -> List<Difference> {
  [
    ("Attendance", share_text(before.attendance), share_text(after.attendance)),
    ("Rebellions", "{before.loyalty.rest()}", "{after.loyalty.rest()}"),
    ("Loyalty", share_text(before.loyalty), share_text(after.loyalty)),
    ("Attendance rank", rank_text(before.attendance_rank), rank_text(after.attendance_rank)),
    ("Loyalty rank", rank_text(before.loyalty_rank), rank_text(after.loyalty_rank)),
  ]
    .map(((label, was, now)) => Difference { label, before: was, after: now })
    .filter(it => it.before != it.after)
}

fn verdicts(analysis: Analysis, member: Int) -> List<Verdict> {
  (analysis.standing(member) else return []).marks.map(mark => mark.verdict)
}

// The member whose dates are corrected comes first.
pub view ImpactReport(member: Int, after: Analysis) {
  live all = effects(state.analysis, after).sorted_by(effect => effect.member != member)
  live moved = shifts(state.analysis, after, state.register.parties.keys())
  live unities = unity_changes(state.analysis, after, state.register.parties.keys())
  live knock_on = @all.filter(effect => not effect.changes_counts())

  <SetAsideWarning analysis={after} id={member}/>
  <LateMembershipNotice analysis={after} id={member} is_preview={true}/>
  <h3 role="status">
    if @all.is_empty() and @unities.is_empty() {
      "Nobody's figures change"
    } else if @all.is_empty() {
      "No member's figures change"
    } else {
      "Figures change for {@all.size.with_noun("member", "members")}"
    }
  </h3>
  if verdicts(state.analysis, member) != verdicts(after, member)
      and not @all.any(effect => effect.member == member and effect.changes_counts()) {
    <p class="muted same-totals">
      "Some of this member's votes are judged differently, but their totals come out the same."
    </p>
  }
  for effect in @all if effect.changes_counts() { <CountedEffect effect={effect}/> }
  if not @knock_on.is_empty() { <KnockOn all={@knock_on}/> }
  if not @moved.is_empty() {
    <h3>"{@moved.size.with_noun("party position changes", "party positions change")}"</h3>
    <ul>
      for at, shift in @moved key at { <ShiftRow shift={shift}/> }
    </ul>
  }
  if not @unities.is_empty() {
    <h3>"Unity changes for {@unities.size.with_noun("party", "parties")}"</h3>
    <ul>
      for it in @unities {
        <li class="unity-change">
          <PartyLabel party={it.party}/>
          " "
          <Arrow before={share_text(it.before)} after={share_text(it.after)}/>
        </li>
      }
    </ul>
  }
}

view Arrow(before: Str, after: Str) {
  <span class="muted">{before}</span>" → "<strong>{after}</strong>
}

view Differences(effect: Effect) {
  <span class="differences">
    for it in differences(effect.before, effect.after) {
      <span>"{it.label} "<Arrow before={it.before} after={it.after}/>" "</span>
    }
    if effect.changes_companions { <span>"Closest companions' figures"</span> }
  </span>
}

view CountedEffect(effect: Effect) {
  <details class="effect">
    <summary>
      <span class="effect-row"><b>"{effect.name} "</b><Differences effect={effect}/></span>
    </summary>
    <ul>
      for remark in effect.remarks key remark.vote.id {
        <li class="remark">
          <div>"{dated_vote_title(state.register, remark.vote)} "</div>
          <Arrow
            before={explain(state.register, remark.before)}
            after={explain(state.register, remark.after)}
          />
        </li>
      }
    </ul>
  </details>
}

// Those whose own counts stay the same, but who are compared with someone whose counts don't.
view KnockOn(all: [Effect]) {
  <details class="knock-on">
    <summary>
      "{all.size.with_noun("member changes", "members change")} only in rank or companions"
    </summary>
    <ul>
      for effect in all {
        <li class="effect-row"><b>"{effect.name} "</b><Differences effect={effect}/></li>
      }
    </ul>
  </details>
}

view ShiftRow(shift: Shift) {
  <li class="shift">
    <div>
      <PartyLabel party={shift.party}/>
      " on {dated_vote_title(state.register, shift.vote)} "
    </div>
    <Arrow before={position_with_count(shift.before)} after={position_with_count(shift.after)}/>
  </li>
}
