// Any figure can be opened into the votes behind it. The open one is in the address, so Back closes
// it, and returns to it from one of its votes.
import icons { Icon }
import router
import widgets/dialog
import widgets/tabs
import ../evidence { Evidence, Figure, Weight, evidence_for }
import ../state
import ../words { percent }
import ./labels { Meter, VoteLink }

pub view Opens(figure: Figure, children: view(), ...button) {
  <button
    type="button"
    class="plain figure"
    aria-haspopup="dialog"
    on.click={router.step("?figure={figure.slug()}")}
    ...
  >
    children()
  </button>
}

fn close() {
  router.return_to(Href.on_this_site(router.url.cut('?').0) else "/")
}

pub view OpenFigure() {
  slug = router.query("figure") else return
  figure = Figure.read(slug) else return
  evidence = evidence_for(figure, state.register, state.analysis) else return

  <EvidenceSheet key={slug} evidence={evidence}/>
}

view EvidenceSheet(evidence: Evidence) {
  var chosen: Weight? = none
  live first_with_votes =
    Weight.all.first_where(weight => evidence.lines.any(it => it.weight == weight))
  live shown = @chosen else (@first_with_votes else :against)
  live lines = evidence.lines_that_are(@shown)

  <dialog.Sheet
    side={:right}
    class="evidence"
    aria-label="The votes behind this figure"
    on.close={close()}
  >
    <header>
      <hgroup><p>{evidence.subject}</p><h2>{evidence.title}</h2></hgroup>
      <button class="ghost icon" aria-label="Close" on.click={close()}>
        <Icon name={icons.x}/>
      </button>
    </header>
    <strong class="share">{percent(evidence.share)}</strong>
    <Meter share={evidence.share}/>
    <p class="summary">{evidence.summary}</p>
    <tabs.Tabs
      id="weights"
      aria-label="Votes"
      items={Weight.all}
      selected={@shown}
      on.select={@chosen = value}
    >
      view label(weight) {
        "{evidence.labels[Int(weight)]} ({evidence.lines_that_are(weight).size})"
      }
    </tabs.Tabs>
    <tabs.Panel id="weights">
      if @lines.is_empty() { <p class="empty">"There are no such votes."</p> }
      <ul>
        for line in @lines key line.vote.id {
          <li><VoteLink vote={line.vote}/><p class="note">{line.note}</p></li>
        }
      </ul>
    </tabs.Panel>
  </dialog.Sheet>
}
