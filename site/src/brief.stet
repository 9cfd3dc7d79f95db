// What a puzzle asks for, and who will be reading the spell.
import ./art/people { Portrait }
import ./rules/puzzles { Puzzle }

pub view Brief(puzzle: Puzzle) {
  live apprentices = puzzles.readers(puzzle.chapter).filter(reader => reader != :wizard)

  <section class="brief paper">
    <header>
      <p class="chapter">"Puzzle {puzzle.number()} · {puzzle.chapter.title}"</p>
      <p class="par">"The wizard’s par: {puzzle.par}"</p>
    </header>
    <h1>{puzzle.title}</h1>
    <p>{puzzles.request(puzzle)}</p>
    if not @apprentices.is_empty() {
      <div class="habits">
        for reader in @apprentices {
          <p class="habit">
            <Portrait reader={reader}/><span><b>{reader.title}</b>" {reader.habit}."</span>
          </p>
        }
        <small>
          if puzzle.starter != "" { "The wizard’s draft only works when he reads it. " }
          "Your spell has to work whoever reads it, the wizard included."
        </small>
      </div>
    }
    // In a short window the brief scrolls, and the hint would open below its edge.
    <details id="hint" on.toggle={Window.scroll_into_view("hint")}>
      <summary>"Hint"</summary>
      <p>{puzzles.hint(puzzle)}</p>
    </details>
  </section>
}
