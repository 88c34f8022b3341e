// What's drawn at an address that leads nowhere.
pub view Missing(what: Str) {
  <title>"Not found · Voting Record"</title>
  <div class="empty">
    <h1>"There's no such {what}"</h1>
    <a href="/">"Go to the overview"</a>
  </div>
}
