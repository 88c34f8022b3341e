// Keeps track of which members, bills and parties an open form means, as other tabs change them.
import ../rules/meant { Meant, Subject }
import ../state

pub helper meaning(subjects: [Subject]) {
  pub var meant = Meant().following(subjects, state.register)

  task follow {
    restart on subjects, state.register

    @meant = @meant.following(subjects, state.register)
  }
}
