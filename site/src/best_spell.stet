// The button that brings back a puzzle's best winning spell, if it has one.
import ./rules/any_puzzle { AnyPuzzle }
import ./rules/charms { Spell, count_charms }
import ./saved

pub view BestSpell(puzzle: AnyPuzzle, on.choose: Spell) {
  live best = saved.best_spells.spell(puzzle)

  if @best is some(spell) {
    <div class="best">
      <button class="small" aria-describedby="best-size" on.click={on.choose(spell)}>
        "My best spell"
      </button>
      <small id="best-size">{count_charms(spell).with_noun("charm", "charms")}</small>
    </div>
  }
}
