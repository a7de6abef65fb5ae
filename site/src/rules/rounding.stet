// How a measured time becomes an official one.
import json { Json }
import ./times { Millis }

pub table Rounding | label: Str                 | unit: Millis | decimals: Int {
  up_to_second     | "Up to the whole second"   | 1000         | 0
  nearest_second   | "To the nearest second"    | 1000         | 0
  down_to_second   | "Down to the whole second" | 1000         | 0
  up_to_tenth      | "Up to the tenth"          | 100          | 1
}

pub Rounding is Json

// A rounded time is written in full, so two that differ never look like a tie.
claim every it: Rounding { (it.unit, it.decimals) is (1000, 0) | (100, 1) }

pub fn Rounding.apply(self, time: Millis) -> Millis {
  claim result % @unit == 0
  claim match self {
    :up_to_second | :up_to_tenth => time <= result < time + @unit
    :nearest_second => time - 500 < result <= time + 500
    :down_to_second => time - 1000 < result <= time
  }

  match self {
    :up_to_second => (time + 999).floor_div(1000) * 1000
    :nearest_second => (time + 500).floor_div(1000) * 1000
    :down_to_second => time.floor_div(1000) * 1000
    :up_to_tenth => (time + 99).floor_div(100) * 100
  }
}

// Rounding can make a tie, but it never puts a slower runner ahead of a faster one.
pub proof fn keeps_order(rounding: Rounding, faster: Millis, slower: Millis) {
  claim if faster <= slower { rounding.apply(faster) <= rounding.apply(slower) }
}

expect Rounding.all.map(it => it.apply(7001)) == [8000, 7000, 7000, 7100]
expect Rounding.all.map(it => it.apply(7500)) == [8000, 8000, 7000, 7500]
expect Rounding.all.map(it => it.apply(7000)) == [7000, 7000, 7000, 7000]
