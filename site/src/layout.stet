// The frame around every screen.
import icons { Icon }
import router
import widgets/dialog
import widgets/toasts
import widgets/tooltips
import ./parts/figure { OpenFigure }
import ./state

pub view Layout(children: view()) {
  live section = router.segments().first() else ""

  <div class="shell">
    <header>
      <a class="brand" href="/"><Icon name={icons.landmark}/>"Voting Record"</a>
      <nav>
        <a href="/members" aria-current={if @section == "members" { "page" }}>
          <Icon name={icons.users}/>"Members"
        </a>
        <a href="/votes" aria-current={if @section == "votes" { "page" }}>
          <Icon name={icons.vote}/>"Votes"
        </a>
      </nav>
      <div class="row">
        <button
          class="ghost icon"
          aria-label="Undo"
          data-tip="Undo"
          disabled={not state.history.can_undo()}
          on.click={state.undo()}
        >
          <Icon name={icons.undo_2}/>
        </button>
        <button
          class="ghost icon"
          aria-label="Redo"
          data-tip="Redo"
          disabled={not state.history.can_redo()}
          on.click={state.redo()}
        >
          <Icon name={icons.redo_2}/>
        </button>
      </div>
    </header>
    <main class="flow">children()</main>
    <OpenFigure/>
    <dialog.ConfirmDialog/>
    <toasts.ToastList/>
    <tooltips.Tooltips delay={80ms}/>
  </div>
}
