// A reviewer can strike out a passage, and the route is then chosen without it. A backup time is
// struck out as a passage of one read.
import json { Json }
import ./passages { Passage }
import ./reads { Read }
import ./times { Millis }

// It names one of the passage's reads as the mat wrote it, which holds good when lines move or a
// clock is corrected.
pub data Strike { mat: Text, chip: Text, shown: Millis, is_backup: Bool = false }
pub Strike is Json

pub fn Strike.of(passage: Passage) -> Strike {
  claim result.hits(passage)

  first = passage.reads[0]
  Strike { mat: first.mat, chip: first.chip, shown: first.shown, is_backup: first.is_backup }
}

pub fn Strike.hits(self, passage: Passage) -> Bool { passage.reads.any(it => @names(it)) }

fn Strike.names(self, it: Read) -> Bool {
  it.shown == @shown and it.mat == @mat and it.chip == @chip and it.is_backup == @is_backup
}

pub fn is_struck(passage: Passage, strikes: [Strike]) -> Bool {
  claim result == any it in passage.reads { is_named(it, strikes) }

  strikes.any(it => it.hits(passage))
}

pub spec fn is_named(it: Read, strikes: [Strike]) -> Bool {
  any strike in strikes {
    (strike.mat, strike.chip, strike.shown, strike.is_backup)
      == (it.mat, it.chip, it.shown, it.is_backup)
  }
}
