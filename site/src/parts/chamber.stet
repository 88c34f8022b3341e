// The chamber during one vote, with a seat for each member in office.
import ../rules/division { Division }
import ../rules/vote { Mark }
import ../seating { seating }
import ../state
import ../words { explain, outcome, tally_text }
import ./labels { party_class }

type Look = aye | no | abstain | absent | on_leave

fn look_of(mark: Mark) -> Look {
  match mark.seat.ballot {
    some(:aye) => :aye
    some(:no) => :no
    some(:abstain) => :abstain
    none => if mark.was_expected() { :absent } else { :on_leave }
  }
}

table caption(look: Look) -> Str {
  :aye      => "Aye"
  :no       => "No"
  :abstain  => "Abstain"
  :absent   => "Absent"
  :on_leave => "On leave"
}

pub view Chamber(division: Division) {
  voters = division.voters()
  plan = seating(voters.size)

  <figure>
    <svg
      class="seats"
      viewBox="-1.02 -1.02 2.04 1.1"
      role="img"
      aria-label="{outcome(division.tally)}: {tally_text(division.tally)}"
    >
      for at, voter in voters {
        point = plan.points[at]
        <g
          class="seat {party_class(voter.mark.seat.party)}"
          data-tip="{voter.name}: {explain(state.register, voter.mark)}"
          style.translate="{point.x.round_to(4)}px {point.y.round_to(4)}px"
          style.scale="{plan.seat_radius.round_to(4)}"
        >
          <Token look={look_of(voter.mark)} is_rebel={voter.mark.verdict == :rebel}/>
        </g>
      }
    </svg>
    <p class="score" aria-hidden="true">
      <strong>"{division.tally.ayes}–{division.tally.noes}"</strong>" "{outcome(division.tally)}
    </p>
    <figcaption aria-hidden="true">
      for look in Look.all {
        <KeyItem look={look} is_rebel={false} label={caption(look)}/>
      }
      <KeyItem look={:no} is_rebel={true} label="Rebel"/>
    </figcaption>
  </figure>
}

view KeyItem(look: Look, is_rebel: Bool, label: Str) {
  <span>
    <svg viewBox="-1.4 -1.4 2.8 2.8"><Token look={look} is_rebel={is_rebel}/></svg>{label}
  </span>
}

// A seat of radius 1. Its shape tells the ballot, since its color is taken by the party.
view Token(look: Look, is_rebel: Bool) {
  <g data-look={look.name}>
    if is_rebel { <circle class="rebel" r="1.24"/> }
    <circle class="disc" r={if look == :absent { "0.4" } else { "0.92" }}/>
    match look {
      :aye => <path d="M-.42 .02l.3 .3l.55 -.62"/>
      :no => <path d="M-.32 -.32l.64 .64m0 -.64l-.64 .64"/>
      :abstain => <path d="M-.4 0h.8"/>
      else => {}
    }
  </g>
}
