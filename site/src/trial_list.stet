// A puzzle's tests, and how the spell did on them.
import icons { Icon }
import ./art/creatures { Lineup }
import ./art/people { Portrait }
import ./puzzle_exam { puzzle_exam }
import ./rules/animals { Row }
import ./rules/charms { Spell }
import ./rules/judge { Failure, Trial }
import ./rules/readers { Reader }

pub view TrialList(exam: puzzle_exam, on.choose: Size) {
  live status = match exam.verdict {
    :uncast => task_text(exam.shown_count, exam.trials.size - exam.shown_count)
    :failed(failure) => failure_text(failure, exam.shown_count)
    :passed(_) => success_text(exam.trials.size, exam.voices.size)
  }

  <section class="trials paper" aria-label="Tests">
    <header>
      <h2>"Tests"</h2>
      <p
        id="verdict"
        role="status"
        class.failed={exam.verdict is :failed(_)}
        class.passed={exam.verdict is :passed(_)}
      >
        {@status}
      </p>
    </header>
    <ul>
      for index in exam.listed {
        <li>
          <TrialButton
            index={index}
            shown_count={exam.shown_count}
            start={exam.trials[index].start}
            wanted={exam.trials[index].wanted}
            aria-pressed={index == exam.watched}
            on.click={on.choose(index)}
          >
            if exam.verdict != :uncast {
              <Marks spell={exam.spell} voices={exam.voices} trial={exam.trials[index]}/>
            }
          </TrialButton>
        </li>
      }
    </ul>
  </section>
}

fn task_text(shown_count: Int, in_barn: Int) -> Text {
  shown = if shown_count == 1 { "this row" } else { "these {shown_count} rows" }
  if in_barn == 0 { return "The spell has to work on {shown}." }
  "The spell has to work on {shown}, and on {in_barn} more in the barn."
}

fn success_text(trial_count: Int, reader_count: Int) -> Text {
  rows = if trial_count == 1 { "The row" } else { "All {trial_count} rows" }
  "{rows} came out right{if reader_count > 1 { ", whoever read the spell" } else { "" }}."
}

fn failure_text(failure: Failure, shown_count: Int) -> Text {
  row = row_name(failure.trial, shown_count)
  if failure.reader == :wizard { return "Not yet. The spell goes wrong on {row}." }
  "Not yet. The spell goes wrong on {row} when {failure.reader.title} reads it."
}

pub fn row_name(trial: Size, shown_count: Int) -> Text {
  if trial < shown_count { "row {trial + 1}" } else { "a row from the barn" }
}

// `wanted` is none if a setter's spell leaves no row that could be requested.
pub view TrialButton(
  index: Size,
  shown_count: Int,
  start: Row,
  wanted: Row?,
  children: view(),
  ...button,
) {
  <button class="plain trial" ...>
    <span class="label">
      if index < shown_count { {index + 1} } else { "Barn" }
    </span>
    <span class="rows">
      <Lineup row={start}/>
      <Icon name={icons.arrow_right}/>
      if wanted is some(row) {
        <Lineup row={row}/>
      } else {
        <span class="failed">"doesn’t stop, or leaves too many"</span>
      }
    </span>
    children()
  </button>
}

pub view Marks(spell: Spell, voices: [Reader], trial: Trial) {
  <span class="marks">
    for voice in voices {
      <Mark reader={voice} is_pass={judge.passes(spell, voice, trial)} is_named={voices.size > 1}/>
    }
  </span>
}

view Mark(reader: Reader, is_pass: Bool, is_named: Bool) {
  <span
    class="mark"
    class.pass={is_pass}
    role="img"
    aria-label="{reader.title} {if is_pass { "passes" } else { "fails" }}"
  >
    if is_named { <Portrait reader={reader}/> }
    <Icon name={if is_pass { icons.check } else { icons.x }}/>
  </span>
}
