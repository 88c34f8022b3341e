import ../rules/heading { heading_of }
import ../rules/register { Bill, unused_id }
import ../state
import ./record_dialog { RecordDialog }

// With no `bill`, it adds one.
pub view BillDialog(bill: Bill?, on.close) {
  var title = bill?.title else ""
  var summary = bill?.summary else ""
  var seen = if bill is some(it) { heading_of(state.register, :bill(it.id)) } else { none }

  fn save() {
    id = bill?.id else unused_id(state.register.bills)
    entered = Bill { id, title: @title.trim(), summary: @summary.trim() }
    if state.save(:put_bill(entered), "Saved {entered.title}.", seen: @seen) { on.close() }
  }

  fn remove() {
    removed = bill else return
    if state.save(:remove_bill(removed.id), "Removed {removed.title}.", seen: @seen) { on.close() }
  }

  <RecordDialog
    noun="bill"
    is_new={bill is none}
    can_save={not @title.is_blank()}
    on.save={save()}
    on.remove={remove()}
    on.close={on.close()}
  >
    <label>"Title" <input required value={edit @title}/></label>
    <label>"What it would do" <textarea value={edit @summary}></textarea></label>
  </RecordDialog>
}
