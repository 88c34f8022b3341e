// What a member, a party, a bill or a vote is called. Its link would be invisible if it were blank.
pub type Name = Text where not it.is_blank(), "can't be blank"
