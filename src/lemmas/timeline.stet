// What's claimed of spells holds for any order of the same rows.
part of timeline

pub proof fn spells_fit_same_rows(a: [Row], b: [Row], all: [Spell]) {
  require are_same_rows(a, b), are_spells_of(a, all)
  claim are_spells_of(b, all)

  prove every spell in all { is_spell_of(b, spell) } by { spell_fits_same_rows(a, b, spell) }
}

proof fn spell_fits_same_rows(a: [Row], b: [Row], spell: Spell) {
  require are_same_rows(a, b), is_spell_of(a, spell)
  claim is_spell_of(b, spell)

  prove is_backed(b, spell)
}
