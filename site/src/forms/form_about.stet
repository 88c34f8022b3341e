// Keeps what an open form has seen, as other tabs change the register, and saves with it. Every
// form has one. rules/seen/seen.stet explains why.
import ../rules/change { Change }
import ../rules/seen/seen { Seen }
import ../rules/seen/topic { Topic }
import ../state

pub helper form_about(topic: Topic) {
  live records = topic.records(state.register)
  pub var seen = Seen().following(@records, state.register)

  task follow {
    restart on @records, state.register

    @seen = @seen.following(@records, state.register)
  }

  // For a form that stays open, once its fields have been filled in afresh.
  pub fn look_again() { @seen = Seen().following(@records, state.register) }

  pub fn save(change: Change, done: Str) -> ignorable Bool { state.save(change, done, @seen) }
}
