// The form for the parliament's name, and the number of votes that it takes to be ranked.
import ../../rules/heading { Heading, heading_of }
import ../../rules/register { Minimum, Register }
import ../../state

pub view Settings(register: Register) {
  var name: Text = register.name
  var minimum: Minimum? = register.minimum
  var seen = heading_of(register, :settings)
  live saved = heading_of(register, :settings)
  live is_untouched =
    @minimum is some(votes) and not @name.is_blank() and @seen == Heading.settings(@name, votes)

  fn start_again() {
    (@name, @minimum, @seen) = (register.name, register.minimum, @saved)
  }

  // Another tab's change mustn't wipe out what's been typed.
  task follow {
    restart on @saved

    if @is_untouched or state.was_changed_here { start_again() }
  }

  fn save() {
    if @minimum is some(votes) and not @name.is_blank() {
      state.save(:configure(@name.trim(), votes), "Saved the settings.", seen: @seen)
    }
  }

  <section>
    <h2>"Settings"</h2>
    <form on.submit={save()}>
      <label>"Name of the parliament" <input required value={edit @name}/></label>
      <label>
        "Votes needed to be ranked" <input required inputmode="numeric" value={edit @minimum}/>
      </label>
      if @seen != @saved {
        <p class="alert danger" role="alert">
          "These have been changed in another tab. "
          <button type="button" class="link" on.click={start_again()}>"Start again"</button>
        </p>
      }
      <div><button disabled={@name.is_blank()}>"Save settings"</button></div>
    </form>
  </section>
}
