// The list of all the puzzles, with the rosettes that have been won.
import icons { Icon }
import widgets/dialog
import ./art/people { Portrait }
import ./art/prizes { Prize }
import ./friends/listing
import ./friends/sharing { CopyPuzzleLink }
import ./rules/challenge_codes
import ./rules/puzzles { Chapter, Puzzle }
import ./saved

pub view PuzzleMenu() {
  var is_open = false

  <button class="ghost" on.click={@is_open = true} aria-label="Puzzles">
    <Icon name={icons.layout_grid}/>
    <span class="wide-only">"Puzzles"</span>
    <span class="tally">"{saved.progress.solved_count()}/{Puzzle.all.size}"</span>
  </button>
  if @is_open {
    <dialog.Dialog
      class="menu scroll light"
      aria-label="All the puzzles"
      on.close={@is_open = false}
    >
      <header>
        <h2>"Puzzles"</h2>
        <a class="button gold set" href="/puzzles/new" on.click={@is_open = false}>
          <Icon name={icons.pencil}/>"Set a puzzle"
        </a>
        <button class="icon ghost" aria-label="Close" on.click={@is_open = false}>
          <Icon name={icons.x}/>
        </button>
      </header>
      <FriendList on.leave={@is_open = false}/>
      for chapter in Chapter.all {
        <ChapterList chapter={chapter} on.leave={@is_open = false}/>
      }
    </dialog.Dialog>
  }
}

view FriendList(on.leave) {
  live challenges = listing.arrivals.challenges()

  if not @challenges.is_empty() {
    <section class="friends">
      <h3>"From friends"</h3>
      <ul>
        for challenge in @challenges key challenge_codes.write(challenge) {
          <li>
            <a href={sharing.path(challenge)} on.click={on.leave()}>
              <span dir="auto">{challenge.title}</span>
              <small>
                "{challenge.trials.size.with_noun("test", "tests")}, par {challenge.par}"
              </small>
              if saved.progress.rosette(:from_friend(challenge)) is some(rosette) {
                <Prize rosette={rosette}/>
              }
            </a>
            <CopyPuzzleLink
              class="icon ghost"
              aria-label="Copy the link to {challenge.title}"
              challenge={challenge}
            >
              <Icon name={icons.link}/>
            </CopyPuzzleLink>
          </li>
        }
      </ul>
    </section>
  }
}

view ChapterList(chapter: Chapter, on.leave) {
  live voices = puzzles.readers(chapter)

  <section>
    <div class="story">
      <Portrait reader={if chapter == :fair { @voices[0] } else { @voices[@voices.size - 1] }}/>
      <hgroup><h3>{chapter.title}</h3><p>{chapter.story}</p></hgroup>
    </div>
    <ul>
      for puzzle in Puzzle.all if puzzle.chapter == chapter {
        <li>
          <a href="/puzzles/{puzzle.name}" on.click={on.leave()}>
            <b>{puzzle.number()}</b>
            <span>{puzzle.title}</span>
            if saved.progress.rosette(:built_in(puzzle)) is some(rosette) {
              <Prize rosette={rosette}/>
            }
          </a>
        </li>
      }
    </ul>
  </section>
}
