// Why the spells say who was wearing a chip.
part of chips

// Each handover begins a spell, which lasts until the first one that undoes it.
spec fn are_spells_of(spells: [Spell], in_order: [Handover]) -> Bool {
  spells.size == in_order.size and every at, spell in spells { is_spell_of(spell, at, in_order) }
}

spec fn is_spell_of(spell: Spell, at: Int, in_order: [Handover]) -> Bool {
  given = in_order.get(at) else return false
  (spell.bib, spell.chip, spell.from) == (given.bib, given.chip, given.time)
    and (every later in at + 1..in_order.size {
      not undoes(in_order[later], given) or spell.until is some(end) and end <= in_order[later].time
    })
    and (spell.until is none or any later in at + 1..in_order.size {
      undoes(in_order[later], given) and spell.until == in_order[later].time
    })
}

spec fn find_open_spells(of_bib: Map<Text, Int>, of_chip: Map<Text, Int>, spells: [Spell]) -> Bool {
  (every bib, at in of_bib { spells.get(at)?.bib == bib })
    and (every chip, at in of_chip { spells.get(at)?.chip == chip })
    and every at, it in spells {
      it.until is not none or (of_bib.get(it.bib) == at and of_chip.get(it.chip) == at)
    }
}

spec fn are_ended_by(handover: Handover, before: [Spell], after: [Spell]) -> Bool {
  after.size == before.size and every at, it in before {
    is_ended = it.until is none and (it.bib == handover.bib or it.chip == handover.chip)
    after[at] == (if is_ended { Spell { ..it, until: handover.time } } else { it })
  }
}

spec fn wearer_among(spells: [Spell], it: Read) -> Text? {
  spells.filter(spell => spell.chip == it.chip).first_where(spell => spell.covers(it.time))?.bib
}

proof fn spells_tell_the_wearer(spells: [Spell], in_order: [Handover]) {
  require are_spells_of(spells, in_order)
  claim every it: Read {
    every bib: Text {
      (wearer_among(spells, it) == bib) == was_wearing(bib, it, in_order)
    }
  }

  // A spell covers just the times at which the handover that began it still stands.
  prove every it: Read {
    every at, spell in spells { spell.covers(it.time) == still_stands(at, it.time, in_order) }
  }
}
