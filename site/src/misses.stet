// The list of chords that have fooled the listener, with the one that has waited longest first.
import ./chord { Chord }
import ./round { Round, is_playable }

pub const most_misses = 24

// `has_find` says that its bell has been found once in practice since it was last missed.
pub data Miss { chord: Chord, has_find: Bool }

// What an answer did to its chord.
pub type Fate = listed | found_once | cleared | not_listed

pub type Misses { pub readonly entries: List<Miss> }
  claim @entries.size <= most_misses
  claim every miss in @entries { is_playable(miss.chord) }
  claim every later in 0..@entries.size {
    every earlier in 0..later { @entries[earlier].chord != @entries[later].chord }
  }

// Passes over a chord that's repeated or can't be played. If there are too many, the first go.
pub fn Misses.new(saved: [Miss]) -> Misses {
  claim every miss in result.entries { saved.has(miss) }
  claim result.entries.size == 24 or saved.all(miss => {
    not is_playable(miss.chord) or result.entries.any(kept => kept.chord == miss.chord)
  })

  var entries = List<Miss>()
  for miss in saved {
    if is_playable(miss.chord) and not entries.any(kept => kept.chord == miss.chord) {
      entries.push(miss)
    }
  }

  Misses { entries: entries[max(entries.size - most_misses, 0)..] }
}

// After a wrong answer, in a rehearsal or a practice.
pub fn Misses.miss(edit self, round: Round) {
  spec others = (old @entries).filter(miss => miss.chord != round.chord)
  claim @entries
    == others[(if others.size == 24 { 1 } else { 0 })..]
      + [Miss { chord: round.chord, has_find: false }]

  // A miss costs no other chord its place or its find, but for the first of a full list.
  claim every i, miss in old @entries {
    miss.chord == round.chord or @entries.has(miss) or (i == 0 and old @entries.size == 24)
  }

  @entries.retain(miss => miss.chord != round.chord)
  if @entries.size == most_misses { _ = @entries.remove(0) }
  @entries.push(Miss { chord: round.chord, has_find: false })
}

// After a right answer in a practice.
pub fn Misses.find(edit self, chord: Chord) -> Fate {
  spec others = (old @entries).filter(miss => miss.chord != chord)
  claim (result == :found_once) == (old @entries).has(Miss { chord, has_find: false })
  claim (result == :cleared) == (old @entries).has(Miss { chord, has_find: true })
  claim match result {
    :found_once => @entries == others + [Miss { chord, has_find: true }]
    :cleared => @entries == others
    :not_listed => @entries == old @entries
    :listed => false
  }

  had_find = @entries.first_where(miss => miss.chord == chord)?.has_find else return :not_listed
  @entries.retain(miss => miss.chord != chord)
  if had_find { return :cleared }
  @entries.push(Miss { chord, has_find: true })
  :found_once
}
