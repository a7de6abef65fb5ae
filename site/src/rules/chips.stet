// Step 2: give each read to the runner who was wearing its chip at the time.
import ./reads { Read }
import ./times { Millis }

part proofs/chips

// The time of a handover that came before the race, such as a chip in the runner's own packet.
pub const before_the_race = -1_000_000_000

// The runner with this bib began to wear this chip, in place of any other.
pub data Handover { bib: Text, chip: Text, time: Millis }

// A stretch of time in which a runner wore a chip.
pub data Spell { bib: Text, chip: Text, from: Millis, until: Millis? }

fn Spell.covers(self, time: Millis) -> Bool {
  @from <= time and (@until is none or @until is some(end) and time < end)
}

// Who wore what. A spell ends when its runner is given another chip, or its chip another runner.
pub type Chips { spells_by_chip: Map<Text, List<Spell>> }

// Of two handovers at the same time, the one that's listed later wins.
pub fn Chips.new(handovers: [Handover]) -> Chips {
  claim every it: Read {
    every bib: Text {
      (result.wearer(it) == bib) == was_wearing(bib, it, by_time(handovers))
    }
  }

  in_order = by_time(handovers)
  var spells = List<Spell>(), latest_of_bib = Map<Text, Int>(), latest_of_chip = Map<Text, Int>()
  for done, handover in in_order {
    invariant are_spells_of(spells, in_order[..done])
    invariant find_open_spells(latest_of_bib, latest_of_chip, spells)

    spec before = spells
    end_spell(edit spells, latest_of_bib.get(handover.bib), handover.time)
    end_spell(edit spells, latest_of_chip.get(handover.chip), handover.time)
    prove are_ended_by(handover, before, spells)
    latest_of_bib[handover.bib] = spells.size
    latest_of_chip[handover.chip] = spells.size
    spells.push(Spell { bib: handover.bib, chip: handover.chip, from: handover.time, until: none })
  }

  chips = Chips { spells_by_chip: spells.group_by(spell => spell.chip) }
  prove every chip: Text {
    (chips.spells_by_chip.get(chip) else []) == spells.filter(it => it.chip == chip)
  }

  prove every it: Read { chips.wearer(it) == wearer_among(spells, it) }
  proof spells_tell_the_wearer(spells, in_order)
  chips
}

fn by_time(handovers: [Handover]) -> List<Handover> {
  claim result.is_sorted_by(it => it.time) and is_permutation(result, handovers)
  claim keeps_ties(result, handovers, (a, b) => a.time < b.time)

  handovers.sorted_by(it => it.time)
}

fn end_spell(edit spells: List<Spell>, position: Int?, time: Millis) {
  if position is some(at) and spells[at].until is none { spells[at].until = time }
}

// The runner had been given the chip by the time of the read. Since then, they hadn't been given
// another, and it hadn't gone to anyone else.
spec fn was_wearing(bib: Text, it: Read, in_order: [Handover]) -> Bool {
  any at, given in in_order {
    given.bib == bib and given.chip == it.chip and still_stands(at, it.time, in_order)
  }
}

spec fn still_stands(at: Int, time: Millis, in_order: [Handover]) -> Bool {
  given = in_order.get(at) else return false
  given.time <= time and every later in at + 1..in_order.size {
    in_order[later].time > time or not undoes(in_order[later], given)
  }
}

spec fn undoes(later: Handover, earlier: Handover) -> Bool {
  later.bib == earlier.bib or later.chip == earlier.chip
}

// The bib of whoever had the chip when it was read.
pub fn Chips.wearer(self, chip_read: Read) -> Text? {
  spells = try @spells_by_chip.get(chip_read.chip)
  spells.first_where(spell => spell.covers(chip_read.time))?.bib
}

pub data Dealt { by_bib: Map<Text, List<Read>>, unclaimed: List<Read> }

// A read has one wearer, so no read goes to two runners.
pub fn Chips.deal(self, reads: [Read]) -> Dealt {
  claim every bib, theirs in result.by_bib {
    every it in theirs { reads.has(it) and @wearer(it) == bib }
  }

  // Each runner gets all of their reads, and only those that nobody wore are left over.
  claim every bib: Text {
    (result.by_bib.get(bib) else []) == reads.filter(it => @wearer(it) == bib)
  }

  claim result.unclaimed == reads.filter(it => @wearer(it) is none)
  claim result.by_bib.values().sum(theirs => theirs.size) + result.unclaimed.size == reads.size

  var by_bib = Map<Text, List<Read>>(), unclaimed = List<Read>()
  for it in reads {
    match @wearer(it) {
      some(bib) => by_bib.get_or_insert(bib, []).push(it)
      none => unclaimed.push(it)
    }
  }

  Dealt { by_bib, unclaimed }
}
