// What a puzzle asks for, and who will be reading the spell.
import ./art/people { Portrait }
import ./rules/any_puzzle { AnyPuzzle }
import ./rules/puzzles

pub view Brief(puzzle: AnyPuzzle) {
  live apprentices = puzzle.readers().filter(reader => reader != :wizard)

  <section class="brief paper">
    <header>
      <p class="chapter">
        match puzzle {
          :built_in(own) => "Puzzle {own.number()} · {own.chapter.title}"
          :from_friend(_) => "From a friend"
        }
      </p>
      <p class="par">"The {puzzle.author()}’s par: {puzzle.par()}"</p>
    </header>
    <h1 class="words" dir="auto">{puzzle.title()}</h1>
    <p class="words" dir="auto">{puzzle.request()}</p>
    if not @apprentices.is_empty() {
      <div class="habits">
        for reader in @apprentices {
          <p class="habit">
            <Portrait reader={reader}/><span><b>{reader.title}</b>" {reader.habit}."</span>
          </p>
        }
        <small>
          if puzzle.starter() != "" { "The wizard’s draft only works when he reads it. " }
          "Your spell has to work whoever reads it, the wizard included."
        </small>
      </div>
    }
    // In a short window the brief scrolls, and the hint would open below its edge.
    if puzzle is :built_in(own) {
      <details id="hint" on.toggle={Window.scroll_into_view("hint")}>
        <summary>"Hint"</summary>
        <p>{puzzles.hint(own)}</p>
      </details>
    }
  </section>
}
