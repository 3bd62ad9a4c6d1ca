// How loudly each chord is played. Nothing here knows which bells are ringing.

pub const most_softening = 8

// How many decibels below full loudness a sound is played. Losing one bell of three takes away
// under two decibels, so this range swamps it.
pub type Softening = Int where 0 <= it <= most_softening

pub data Dynamics { first: Softening, second: Softening }

// How many ways there are to choose two different loudnesses.
pub const dynamics_count = (most_softening + 1) * most_softening

pub type Roll = Int where 0 <= it < dynamics_count

pub fn dynamics(roll: Roll) -> Dynamics {
  claim result.first != result.second

  first = roll / most_softening
  other = roll % most_softening
  Dynamics { first, second: if other < first { other } else { other + 1 } }
}

// The roll that gives a pair of loudnesses.
spec fn roll_for(first: Int, second: Int) -> Int {
  first * most_softening + (if second < first { second } else { second - 1 })
}

// Each pair of different loudnesses comes from exactly one roll. So with a fair roll, the second
// chord is as likely to be louder than the first as it is to be softer, by any amount.
pub proof fn every_pair_is_equally_likely(first: Softening, second: Softening, roll: Roll) {
  claim if first != second { 0 <= roll_for(first, second) < dynamics_count }
  claim if first != second {
    (dynamics(roll) == Dynamics { first, second }) == (roll == roll_for(first, second))
  }
}
