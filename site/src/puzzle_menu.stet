// The list of all the puzzles, with the rosettes that have been won.
import icons { Icon }
import widgets/dialog
import ./art/people { Portrait }
import ./art/prizes { Prize }
import ./rules/puzzles { Chapter, Puzzle }
import ./saved

pub view PuzzleMenu() {
  var is_open = false

  <button class="ghost" on.click={@is_open = true} aria-label="Puzzles">
    <Icon name={icons.layout_grid}/>
    <span class="wide-only">"Puzzles"</span>
    <span class="tally">"{saved.current.solved_count()}/{Puzzle.all.size}"</span>
  </button>
  if @is_open {
    <dialog.Dialog
      class="menu scroll light"
      aria-label="All the puzzles"
      on.close={@is_open = false}
    >
      <header>
        <h2>"Puzzles"</h2>
        <button class="icon ghost" aria-label="Close" on.click={@is_open = false}>
          <Icon name={icons.x}/>
        </button>
      </header>
      for chapter in Chapter.all {
        <ChapterList chapter={chapter} on.leave={@is_open = false}/>
      }
    </dialog.Dialog>
  }
}

view ChapterList(chapter: Chapter, on.leave) {
  live voices = puzzles.readers(chapter)

  <section>
    <div class="story">
      <Portrait reader={if chapter == :fair { @voices[0] } else { @voices[@voices.size - 1] }}/>
      <hgroup><h3>{chapter.title}</h3><p>{chapter.story}</p></hgroup>
    </div>
    <ul>
      for puzzle in Puzzle.all if puzzle.chapter == chapter {
        <li>
          <a href="/puzzles/{puzzle.name}" on.click={on.leave()}>
            <b>{puzzle.number()}</b>
            <span>{puzzle.title}</span>
            if saved.current.rosette(:built_in(puzzle)) is some(rosette) {
              <Prize rosette={rosette}/>
            }
          </a>
        </li>
      }
    </ul>
  </section>
}
