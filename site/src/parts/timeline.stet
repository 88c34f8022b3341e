// A member's record as a strip with a square for each vote, under the party of the day.
import locale
import ../rules/analysis { Analysis }
import ../rules/standing { Standing }
import ../rules/vote { Mark, Verdict, Vote }
import ../state
import ../words { explain, party_name, vote_title }
import ./labels { party_class }

fn band_label(mark: Mark) -> Text {
  if mark.was_expected() { party_name(state.register, mark.seat.party) } else { mark.verdict.label }
}

// The squares are for the pointer. The keyboard and screen readers get the same votes, as a list,
// by opening a figure.
pub view Timeline(analysis: Analysis, standing: Standing, has_links: Bool = true) {
  history = analysis.history(standing)
  (first, last) = (analysis.votes.first() else return, analysis.votes.last() else return)

  <div class="timeline" aria-hidden="true">
    <div class="bands">
      for at, run in history.chunks_by(
        ((_, mark)) => (mark.seat.duty, if mark.was_expected() { mark.seat.party } else { none })
      )
          key at {
        opening = run[0].1
        <div
          class="band {party_class(if opening.was_expected() { opening.seat.party } else { none })}"
          class.away={not opening.was_expected()}
          style.flex-grow="{run.size}"
        >
          <span class="band-label">{band_label(opening)}</span>
          <div class="squares">
            for (vote, mark) in run key vote.id {
              <Square vote={vote} mark={mark} is_link={has_links}/>
            }
          </div>
        </div>
      }
    </div>
    <div class="ends">
      <span>{locale.date(first.day)}</span><span>{locale.date(last.day)}</span>
    </div>
  </div>
}

view Square(vote: Vote, mark: Mark, is_link: Bool) {
  tip =
    "{vote_title(state.register, vote)}, {locale.date(vote.day)}. {explain(state.register, mark)}"

  if is_link {
    <a
      class="square"
      data-verdict={mark.verdict.name}
      data-tip={tip}
      href="/votes/{vote.id}"
      tabindex="-1"
      aria-label={tip}
    ></a>
  } else {
    <span class="square" data-verdict={mark.verdict.name} data-tip={tip}></span>
  }
}

// The key to the squares, for just the verdicts that this member has.
pub view TimelineKey(standing: Standing) {
  <ul class="key {party_class(standing.member.parties.latest())}" aria-hidden="true">
    for verdict in Verdict.all if standing.marks.any(mark => mark.verdict == verdict) {
      <li><span class="square" data-verdict={verdict.name}></span>{verdict.label}</li>
    }
  </ul>
}
