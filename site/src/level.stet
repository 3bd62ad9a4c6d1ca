// The levels of difficulty. Each is a band of overlap, and the size of chord that reaches it.
import ./overlap { Percent }

pub table Level | title: Str    | bell_count: Int | least: Percent | most: Percent {
  open          | "In the open" | 3               | 0              | 24
  shaded        | "Shaded"      | 4               | 25             | 39
  tucked        | "Tucked in"   | 5               | 40             | 54
  hidden        | "Well hidden" | 6               | 55             | 64
  buried        | "Buried"      | 7               | 65             | 85
}

// A harder level always hides its bell better than an easier one can.
claim every easier: Level {
  every harder: Level {
    if Int(easier) < Int(harder) { easier.most < harder.least }
  }
}

pub fn Level.number(self) -> Int { Int(self) + 1 }

pub fn Level.allows(self, overlap: Percent) -> Bool { @least <= overlap <= @most }

// From the third level on, the missing bell is always an inner one.
pub fn Level.spares_outer_bells(self) -> Bool { @number() >= 3 }

pub fn Level.harder(self) -> Level { Level.all[min(Int(self) + 1, Level.all.size - 1)] }

pub fn Level.easier(self) -> Level { Level.all[max(Int(self) - 1, 0)] }
