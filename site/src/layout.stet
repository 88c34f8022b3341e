// The frame around every screen.
import icons { Icon }
import router
import widgets/dialog
import widgets/toasts
import widgets/tooltips
import ./parts/figure { OpenFigure }
import ./state

fn current(section: Str) -> Literal? {
  if (router.segments().first() else "") == section { "page" } else { none }
}

pub view Layout(children: view()) {
  <div class="shell">
    <header>
      <a class="brand" href="/"><Icon name={icons.landmark}/>"Voting Record"</a>
      <nav>
        <a href="/" aria-current={current("")}><Icon name={icons.newspaper}/>"Overview"</a>
        <a href="/members" aria-current={current("members")}><Icon name={icons.users}/>"Members"</a>
        <a href="/votes" aria-current={current("votes")}><Icon name={icons.vote}/>"Votes"</a>
        <a href="/parties" aria-current={current("parties")}><Icon name={icons.flag}/>"Parties"</a>
        <a href="/method" aria-current={current("method")}><Icon name={icons.scale}/>"Method"</a>
      </nav>
      <div class="row">
        <button
          class="ghost icon"
          aria-label="Undo"
          data-tip="Undo"
          disabled={not state.history.can_undo()}
          on.click={state.undo()}
        >
          <Icon name={icons.undo_2}/>
        </button>
        <button
          class="ghost icon"
          aria-label="Redo"
          data-tip="Redo"
          disabled={not state.history.can_redo()}
          on.click={state.redo()}
        >
          <Icon name={icons.redo_2}/>
        </button>
      </div>
    </header>
    <main class="flow">
      if state.is_unreadable {
        <p class="alert warning" role="alert">
          "The register that was saved in this browser can't be read, so this is the fictional one. "
          "The unreadable one can be downloaded under Method, where you can also open a copy."
        </p>
      }
      if state.is_unsaved {
        <p class="alert danger" role="alert">
          "Your latest changes aren't saved, and will be lost when this tab is closed or reloaded. "
          "The browser's storage may be full. To keep them, download the register, under Method."
        </p>
      }
      children()
    </main>
    <OpenFigure/>
    <dialog.ConfirmDialog/>
    <toasts.ToastList/>
    <tooltips.Tooltips delay={80ms}/>
  </div>
}
