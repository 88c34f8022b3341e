// The frame around every screen.
import icons { Icon }
import router
import widgets/tooltips
import ./parts/figure { OpenFigure }

pub view Layout(children: view()) {
  live section = router.segments().first() else ""

  <div class="shell">
    <header>
      <a class="brand" href="/"><Icon name={icons.landmark}/>"Voting Record"</a>
      <nav>
        <a href="/members" aria-current={if @section == "members" { "page" }}>
          <Icon name={icons.users}/>"Members"
        </a>
      </nav>
    </header>
    <main class="flow">children()</main>
    <OpenFigure/>
    <tooltips.Tooltips delay={80ms}/>
  </div>
}
