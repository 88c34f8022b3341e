// A figure such as "41 of 44 votes", and how such figures are ranked.
import ./register { Minimum }

pub data Share { part: Size, whole: Size } where part <= whole

// The votes that aren't in the part, such as those that were missed.
pub fn Share.rest(self) -> Size { @whole - @part }

// Shares are compared as exact fractions, so rounding never makes or breaks a tie.
pub fn Share.beats(self, other: Share) -> Bool {
  Int(@part) * other.whole > Int(other.part) * @whole
}

// Returns the share in tenths of a percent, or none if there's nothing to measure. Only a perfect
// record rounds to 100%, and only an empty one to 0%.
pub fn Share.permille(self) -> Int? {
  claim (result is none) == (@whole == 0)
  claim if result is some(rounded) {
    (rounded == 1000) == (@part == @whole) and (rounded == 0) == (@part == 0)
  }

  // It's the nearest tenth, with a half rounded up, unless that would be one of those two.
  claim if result is some(rounded) {
    0 <= rounded <= 1000
      and (rounded == 1 or (2 * rounded - 1) * @whole <= 2000 * @part)
      and (rounded == 999 or 2000 * @part < (2 * rounded + 1) * @whole)
  }

  if @whole == 0 { return none }
  if @part == 0 { return 0 }
  if @part == @whole { return 1000 }
  ((2000 * Int(@part) + @whole) / (2 * Int(@whole))).clamp(1, 999)
}

// A place is one more than the number of ranked shares that are a larger exact fraction.
pub spec fn is_rank_of(place: Int?, share: Share, all: [Share], minimum: Minimum) -> Bool {
  ahead = all.count(
    other => other.whole >= minimum and other.part * share.whole > share.part * other.whole
  )
  if place is some(it) { share.whole >= minimum and it == 1 + ahead } else { share.whole < minimum }
}

// Returns the place of `share` among `all`, or none if it rests on too few votes. Those that do
// take no place from anyone else, and equal shares have the same place.
pub fn rank(share: Share, all: [Share], minimum: Minimum) -> Int? {
  claim (result is none) == (share.whole < minimum)
  claim is_rank_of(result, share, all, minimum)

  // A perfect record is never behind anyone.
  claim if share.whole >= minimum and share.part == share.whole { result == 1 }

  if share.whole < minimum { return none }
  1 + all.count(other => other.whole >= minimum and other.beats(share))
}
