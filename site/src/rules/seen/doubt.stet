// How a form says that another tab's change has stopped its save.

// For a record, or a previewed register, that's no longer as it was seen.
pub const overtaken = "This has been changed in another tab. Close it and open it again."

// Why nothing can be saved for a record that a form names. The name is the one that it showed.
pub type Doubt = unseen | lost(name: Text) | cannot_attend(name: Text)

pub fn Doubt.reason(self) -> Text {
  match self {
    :unseen => "This has been changed in another tab."
    :lost(name) => "{name} has been removed or changed in another tab."
    :cannot_attend(name) =>
      "{name}'s dates have been changed in another tab, and they couldn't attend on this day."
  }
}

pub fn Doubt.refusal(self) -> Text { "{@reason()} Close this and open it again." }

pub fn Doubt.ballot_refusal(self) -> Text { "{@reason()} Discard their ballot to save the rest." }
