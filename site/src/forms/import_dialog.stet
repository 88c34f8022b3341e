// Imports a spreadsheet, and shows what that would change before it's saved.
import browser
import icons { Icon }
import uploads
import extra/code_view
import ../importing/examples { example_of }
import ../importing/proposal { Proposal, propose }
import ../importing/sheet { Kind }
import ../state
import ./form_about { form_about }
import ./form_dialog { FormDialog }
import ./import_report { ImportReport, ProblemList }

// `text` is none if the file couldn't be read.
data Chosen { name: Text, text: Text? }

pub view ImportButton() {
  var is_open = false

  <button on.click={@is_open = true}><Icon name={icons.upload}/>"Import a spreadsheet"</button>
  if @is_open { <ImportDialog on.close={@is_open = false}/> }
}

view ImportDialog(on.close) {
  var chosen: Chosen? = none
  live form = form_about(:whole_register)
  live proposal: Proposal? = if @chosen is some(file) and file.text is some(text) {
    propose(text, state.register)
  } else {
    none
  }

  live can_save = @proposal is some(:ready(preview)) and not preview.outcome.changes_nothing()

  action open(file: File) {
    restart if running

    @chosen = none
    text = await Files.read_text(file)
    @chosen = Chosen { name: Files.name(file), text }
  }

  fn save() {
    some(:ready(preview)) = @proposal else return
    if @form.save(:apply_import(preview.outcome), "Imported the {preview.kind.label}.") {
      on.close()
    }
  }

  // Nothing is typed here, so leaving loses nothing.
  <FormDialog
    class="import"
    label="Import members or roll calls"
    can_save={@can_save}
    asks_before_leaving={false}
    is_long={true}
    on.save={save()}
    on.close={on.close()}
  >
    <h2>"Import members or roll calls"</h2>
    <div class="row">
      <uploads.FileButton
        accept=".csv,text/csv"
        multiple={false}
        on.files={for file in value { open(file) }}
      >
        <Icon name={icons.folder_open}/>"Choose a CSV file"
      </uploads.FileButton>
      <span class="muted">
        if open.running { "Reading…" } else { {@chosen?.name else ""} }
      </span>
    </div>
    match @proposal {
      some(:ready(preview)) => <ImportReport preview={preview}/>
      some(:refused(problems)) => <ProblemList problems={problems}/>
      none => {
        if @chosen is not none {
          <p class="alert danger" role="alert">
            "That file can't be read as UTF-8 text, so it can't be imported. Save it as “CSV UTF-8”, and choose it again."
          </p>
        }
        <Instructions/>
      }
    }
  </FormDialog>
}

view Instructions() {
  <p class="muted">
    "The file is CSV in UTF-8, separated by commas or semicolons. Its first row names the columns, "
    "in any order, and dates are written 2024-03-01. Names match regardless of capitals, accents "
    "and extra spaces, but never approximately. Nothing is saved until you say so."
  </p>
  <Example kind={:members}>
    "It has Member, Party and From, and may have To and Constituency. Each row is a spell in "
    "office with one party, or with none if Party is blank or Independent."
  </Example>
  <Example kind={:roll_call}>
    "It has Date, Bill, Question, Member and Ballot, and may have Constituency and Party. Ballot is "
    "aye, yea, yes or for; no, nay or against; abstain; or absent. Its members have to be in the "
    "register already."
  </Example>
}

view Example(kind: Kind, children: view()) {
  name = "example-{kind.label.replace(" ", "-")}.csv"

  <div class="example">
    <h3>"A {kind.label}"</h3>
    <p>children()</p>
    <code_view.Code text={example_of(kind)} title={name}/>
    <button
      type="button"
      class="ghost small"
      on.click={Files.download(File(["{example_of(kind)}\n"], name))}
    >
      <Icon name={icons.download}/>"Download this {kind.label}"
    </button>
  </div>
}
