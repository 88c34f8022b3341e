// A member's record as a strip with a square for each vote, under the party of the day.
import locale
import time { Date }
import ../rules/analysis { Analysis }
import ../rules/standing { Standing }
import ../rules/vote { Mark, Verdict, Vote }
import ../state
import ../words { dated_vote_title, explain, party_name }
import ./labels { party_class }

fn band_label(mark: Mark) -> Text {
  if mark.was_expected() { party_name(state.register, mark.seat.party) } else { mark.verdict.label }
}

// The squares are for the pointer. The keyboard and screen readers get the same votes, as a list,
// by opening a figure. If the strip scrolls, it follows `shown_day`.
pub view Timeline(
  analysis: Analysis,
  standing: Standing,
  has_links: Bool = true,
  shown_day: Date? = none,
) {
  live earlier: Int? = shown_day.map(day => analysis.votes.count(vote => vote.day < day))

  task follow {
    restart on @earlier

    if @earlier is not none { Window.scroll_into_view("timeline-window") }
  }

  (first, last) = (analysis.votes.first() else return, analysis.votes.last() else return)

  <div class="timeline" style.--votes="{analysis.votes.size}">
    <div class="strip" role="group" aria-label="A square for each vote">
      <Bands analysis={analysis} standing={standing} has_links={has_links}/>
      if @earlier is some(count) {
        <div class="track">
          <div
            id="timeline-window"
            class="window"
            style.--along="{100.0 * F64(count) / F64(analysis.votes.size)}%"
          ></div>
        </div>
      }
    </div>
    <div class="ends" aria-hidden="true">
      <span>{locale.date(first.day)}</span>
      <span class="hint">"← Scroll for more →"</span>
      <span>{locale.date(last.day)}</span>
    </div>
  </div>
}

view Bands(analysis: Analysis, standing: Standing, has_links: Bool) {
  history = analysis.history(standing)

  <div class="bands" aria-hidden="true">
    for at, run in history.chunks_by(
      ((_, mark)) => (mark.seat.duty, if mark.was_expected() { mark.seat.party } else { none })
    )
        key at {
      opening = run[0].1
      <div
        class="band {party_class(if opening.was_expected() { opening.seat.party } else { none })}"
        class.away={not opening.was_expected()}
        style.flex-grow="{run.size}"
      >
        <span class="band-label"><span>{band_label(opening)}</span></span>
        <div class="squares">
          for (vote, mark) in run key vote.id {
            <Square vote={vote} mark={mark} is_link={has_links}/>
          }
        </div>
      </div>
    }
  </div>
}

view Square(vote: Vote, mark: Mark, is_link: Bool) {
  tip = "{dated_vote_title(state.register, vote)}. {explain(state.register, mark)}"

  if is_link {
    <a
      class="square"
      data-verdict={mark.verdict.name}
      data-tip={tip}
      href="/votes/{vote.id}"
      tabindex="-1"
      aria-label={tip}
    ></a>
  } else {
    <span class="square" data-verdict={mark.verdict.name} data-tip={tip}></span>
  }
}

// The key to the squares, for just the verdicts that this member has.
pub view TimelineKey(standing: Standing) {
  <ul class="key {party_class(standing.member.parties.latest())}" aria-hidden="true">
    for verdict in Verdict.all if standing.marks.any(mark => mark.verdict == verdict) {
      <li><span class="square" data-verdict={verdict.name}></span>{verdict.label}</li>
    }
  </ul>
}
