// The form for the parliament's name, and the number of votes that it takes to be ranked.
import ../../forms/form_about { form_about }
import ../../rules/register { Minimum, Register }
import ../../state

pub view Settings(register: Register) {
  var name: Text = register.name
  var minimum: Minimum? = register.minimum
  live form = form_about(:settings)
  live is_untouched = @form.seen.snapshot(:settings) is some(:settings(seen_name, seen_minimum))
    and @name == seen_name
    and @minimum == seen_minimum

  fn start_again() {
    (@name, @minimum) = (register.name, register.minimum)
    @form.look_again()
  }

  // Another tab's change mustn't wipe out what's been typed.
  task follow {
    restart on register.name, register.minimum

    if @is_untouched or state.was_changed_here { start_again() }
  }

  fn save() {
    if @minimum is some(votes) and not @name.is_blank() {
      @form.save(:configure(@name.trim(), votes), "Saved the settings.")
    }
  }

  <section>
    <h2>"Settings"</h2>
    <form on.submit={save()}>
      <label>"Name of the parliament" <input required value={edit @name}/></label>
      <label>
        "Votes needed to be ranked" <input required inputmode="numeric" value={edit @minimum}/>
      </label>
      if @form.seen.is_overtaken(:settings, register) {
        <p class="alert danger" role="alert">
          "These have been changed in another tab. "
          <button type="button" class="link" on.click={start_again()}>"Start again"</button>
        </p>
      }
      <div><button disabled={@name.is_blank()}>"Save settings"</button></div>
    </form>
  </section>
}
