// Each screen has its own address, and is drawn because it's imported here.
import calls { CallError }
import ./layout { Layout }
import ./screens/members

view NotFound(_error: CallError) at else in Layout {
  <title>"Not found · Voting Record"</title>
  <div class="empty">
    <h1>"There's no such page"</h1>
    <a href="/">"Go to the overview"</a>
  </div>
}
