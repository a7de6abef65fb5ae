// Step 2: give each read to the runner who was wearing its chip at the time.
import ./reads { Read }
import ./times { Millis }

// The time of a handover that came before the race, such as a chip in the runner's own packet.
pub const before_the_race = -1_000_000_000

// The runner with this bib began to wear this chip, in place of any other.
pub data Handover { bib: Text, chip: Text, time: Millis }

// A stretch of time in which a runner wore a chip.
pub data Spell { bib: Text, chip: Text, from: Millis, until: Millis? }

fn Spell.covers(self, time: Millis) -> Bool {
  @from <= time and (@until is none or @until is some(end) and time < end)
}

// Who wore what. A spell ends when its runner is given another chip, or its chip another runner.
pub type Chips { spells_by_chip: Map<Text, List<Spell>> }

// Of two handovers at the same time, the one that's listed later wins.
pub fn Chips.new(handovers: [Handover]) -> Chips {
  var spells = List<Spell>(), latest_of_bib = Map<Text, Int>(), latest_of_chip = Map<Text, Int>()
  for handover in handovers.sorted_by(it => it.time) {
    for ended in [latest_of_bib.get(handover.bib), latest_of_chip.get(handover.chip)] {
      if ended is some(at) and spells[at].until is none { spells[at].until = handover.time }
    }

    latest_of_bib[handover.bib] = spells.size
    latest_of_chip[handover.chip] = spells.size
    spells.push(Spell { bib: handover.bib, chip: handover.chip, from: handover.time, until: none })
  }

  Chips { spells_by_chip: spells.group_by(spell => spell.chip) }
}

// The bib of whoever had the chip when it was read.
pub fn Chips.wearer(self, chip_read: Read) -> Text? {
  spells = try @spells_by_chip.get(chip_read.chip)
  spells.first_where(spell => spell.covers(chip_read.time))?.bib
}

pub data Dealt { by_bib: Map<Text, List<Read>>, unclaimed: List<Read> }

// A read has one wearer, so no read goes to two runners.
pub fn Chips.deal(self, reads: [Read]) -> Dealt {
  claim every bib, theirs in result.by_bib {
    every it in theirs { reads.has(it) and @wearer(it) == bib }
  }

  // Each runner gets all of their reads, and only those that nobody wore are left over.
  claim every bib: Text {
    (result.by_bib.get(bib) else []) == reads.filter(it => @wearer(it) == bib)
  }

  claim result.unclaimed == reads.filter(it => @wearer(it) is none)
  claim result.by_bib.values().sum(theirs => theirs.size) + result.unclaimed.size == reads.size

  var by_bib = Map<Text, List<Read>>(), unclaimed = List<Read>()
  for it in reads {
    match @wearer(it) {
      some(bib) => by_bib.get_or_insert(bib, []).push(it)
      none => unclaimed.push(it)
    }
  }

  Dealt { by_bib, unclaimed }
}
