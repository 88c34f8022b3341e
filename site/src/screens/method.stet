// How the figures are counted, and the register's settings and files. Each part is in method/.
import ../forms/import_dialog { ImportButton }
import ../layout { Layout }
import ../rules/register { Register }
import ../state
import ./method/downloads { DownloadButtons }
import ./method/how_we_count { HowWeCount }
import ./method/replacing { OpenFileButton, ReplaceDialog, StartOverButtons }
import ./method/settings { Settings }
import ./method/unreadable_files { UnreadableFiles }

pub view Method() at "/method" in Layout {
  <title>"Method and data · Voting Record"</title>
  <header><h1>"Method and data"</h1></header>
  <div class="columns">
    <HowWeCount minimum={state.register.minimum}/>
    <div class="side">
      <Settings register={state.register}/>
      <YourData/>
    </div>
  </div>
}

view YourData() {
  var offered: Register? = none

  <section class="files">
    <h2>"Your data"</h2>
    <p class="muted">
      "The register is kept in this browser and nowhere else. Download it to keep a copy, or to pass it on."
    </p>
    <DownloadButtons/>
    <OpenFileButton on.offer={@offered = value}/>
    <ImportButton/>
    <StartOverButtons on.offer={@offered = value}/>
    <UnreadableFiles class="files"/>
    if @offered is some(next) { <ReplaceDialog next={next} on.close={@offered = none}/> }
  </section>
}
