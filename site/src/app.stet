// Each screen has its own address, and is drawn because it's imported here.
import calls { CallError }
import ./layout { Layout }
import ./parts/missing { Missing }
import ./screens/bills
import ./screens/members
import ./screens/method
import ./screens/overview
import ./screens/parties
import ./screens/profile
import ./screens/vote_page
import ./state
import ./unreadable

// No screen goes around the proved changes: only saving one, Undo, Redo and discarding an
// unreadable register write to storage.
claim never uses Storage.set except [state.save, state.undo, state.redo, unreadable.discard]

view NotFound(_error: CallError) at else in Layout { <Missing what="page"/> }
