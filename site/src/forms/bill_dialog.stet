import ../rules/register { Bill, unused_id }
import ../state
import ./form_about { form_about }
import ./record_dialog { RecordDialog }

// With no `bill`, it adds one.
pub view BillDialog(bill: Bill?, on.close) {
  var title = bill?.title else ""
  var summary = bill?.summary else ""
  live form = form_about(:bill(bill?.id))

  fn save() {
    id = bill?.id else unused_id(state.register.bills)
    entered = Bill { id, title: @title.trim(), summary: @summary.trim() }
    if @form.save(:put_bill(entered), "Saved {entered.title}.") { on.close() }
  }

  fn remove() {
    removed = bill else return
    if @form.save(:remove_bill(removed.id), "Removed {removed.title}.") { on.close() }
  }

  <RecordDialog
    noun="bill"
    is_new={bill is none}
    can_save={not @title.is_blank()}
    on.save={save()}
    on.remove={remove()}
    on.close={on.close()}
  >
    <label>"Title" <input required value={edit @title}/></label>
    <label>"What it would do" <textarea value={edit @summary}></textarea></label>
  </RecordDialog>
}
