// How the latest rehearsal answers went, at each level.
import ./level { Level }

pub const most_marks = 20

// Each level has a list of marks, from the oldest to the newest. A right answer's is true.
pub type Record { pub readonly marks: List<List<Bool>> }
  claim @marks.size == Level.all.size
  claim every marks in @marks { marks.size <= most_marks }

// A level that's left out hasn't been tried.
pub fn Record.new(saved: [List<Bool>]) -> Record {
  claim every i, marks in result.marks {
    if i < saved.size { marks == saved[i][max(saved[i].size - 20, 0)..] } else { marks.is_empty() }
  }

  Record { marks: Level.all.map(level => latest(saved.get(Int(level)) else [])) }
}

fn latest(marks: [Bool]) -> List<Bool> { marks[max(marks.size - most_marks, 0)..] }

pub fn Record.add(edit self, level: Level, is_right: Bool) {
  spec before = old @marks[Int(level)]
  claim @marks[Int(level)] == before[(if before.size == 20 { 1 } else { 0 })..] + [is_right]
  claim every other: Level {
    other == level or @marks[Int(other)] == old @marks[Int(other)]
  }

  @marks[Int(level)] = latest(@marks[Int(level)] + [is_right])
}

pub data Tally { right: Size, tried: Size }

pub fn Record.tally(self, level: Level) -> Tally {
  claim result.right == @marks[Int(level)].count_of(true)
  claim result.tried == @marks[Int(level)].size and result.right <= result.tried <= 20

  marks = @marks[Int(level)]
  Tally { right: marks.count(is_right => is_right), tried: marks.size }
}
