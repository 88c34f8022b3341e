// Counting ballots, and reading a party's position from the count.
import json { Json }

pub table Choice | label: Str {
  aye            | "Aye"
  no             | "No"
  abstain        | "Abstain"
}

pub Choice is Json

pub data Tally { ayes: Size = 0, noes: Size = 0, abstentions: Size = 0 }

pub fn Tally.add(edit self, choice: Choice) {
  match choice {
    :aye => @ayes += 1
    :no => @noes += 1
    :abstain => @abstentions += 1
  }
}

pub fn tally_of(ballots: [Choice]) -> Tally {
  claim result.ayes == ballots.count(it => it == :aye)
  claim result.noes == ballots.count(it => it == :no)
  claim result.abstentions == ballots.count(it => it == :abstain)

  var tally = Tally {}
  for choice in ballots { tally.add(choice) }
  tally
}

pub fn Tally.count(self, choice: Choice) -> Size {
  match choice {
    :aye => @ayes
    :no => @noes
    :abstain => @abstentions
  }
}

pub fn Tally.total(self) -> Int { Int(@ayes) + @noes + @abstentions }

// A vote is carried by more than half of those who took a side, so a tied one is lost.
pub fn Tally.is_carried(self) -> Bool {
  claim result == (2 * @ayes > @total() - @abstentions)

  @ayes > @noes
}

// A party's position is the choice that more than half of its ballots made.
pub fn Tally.position(self) -> Choice? {
  claim every choice: Choice {
    (result == choice) == (@count(choice) > @total() - @count(choice))
  }

  // A party that split evenly has no position, unless most of it abstained.
  claim if @ayes == @noes and @abstentions <= @ayes + @noes { result is none }
  claim if @ayes == @noes { result != Choice.aye and result != Choice.no }

  if @ayes > Int(@noes) + @abstentions { return :aye }
  if @noes > Int(@ayes) + @abstentions { return :no }
  if @abstentions > Int(@ayes) + @noes { return :abstain }
  none
}

expect Tally { ayes: 3, noes: 2, abstentions: 0 }.position() == Choice.aye
expect Tally { ayes: 0, noes: 1, abstentions: 0 }.position() == Choice.no
expect Tally { ayes: 1, noes: 1, abstentions: 3 }.position() == Choice.abstain
expect Tally { ayes: 2, noes: 2, abstentions: 0 }.position() is none
expect Tally { ayes: 3, noes: 2, abstentions: 1 }.position() is none
expect Tally { ayes: 0, noes: 0, abstentions: 0 }.position() is none
expect not Tally { ayes: 2, noes: 2, abstentions: 1 }.is_carried()
expect Tally { ayes: 2, noes: 1, abstentions: 5 }.is_carried()
