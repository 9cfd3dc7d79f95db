// A puzzle's tests, and how the spell did on them.
import icons { Icon }
import ./art/creatures { Lineup }
import ./art/people { Portrait }
import ./examining { examiner }
import ./rules/judge { Failure }
import ./rules/readers { Reader }

pub view TrialList(exam: examiner, on.choose: Size) {
  live status = match exam.verdict {
    :uncast => task_text(exam.shown_count, exam.trials.size - exam.shown_count)
    :failed(failure) => failure_text(failure, exam.shown_count)
    :passed(_) => success_text(exam.trials.size, exam.voices.size)
  }

  <section class="trials paper" aria-label="Tests">
    <header>
      <h2>"Tests"</h2>
      <p
        id="verdict"
        role="status"
        class.failed={exam.verdict is :failed(_)}
        class.passed={exam.verdict is :passed(_)}
      >
        {@status}
      </p>
    </header>
    <ul>
      for index in exam.listed {
        <li>
          <button
            class="plain trial"
            aria-pressed={index == exam.watched}
            on.click={on.choose(index)}
          >
            <span class="label">
              if index < exam.shown_count { {index + 1} } else { "Barn" }
            </span>
            <span class="rows">
              <Lineup row={exam.trials[index].start}/>
              <Icon name={icons.arrow_right}/>
              <Lineup row={exam.trials[index].wanted}/>
            </span>
            if exam.verdict != :uncast {
              <span class="marks">
                for voice in exam.voices {
                  <Mark
                    reader={voice}
                    is_pass={judge.passes(exam.spell, voice, exam.trials[index])}
                    is_named={exam.voices.size > 1}
                  />
                }
              </span>
            }
          </button>
        </li>
      }
    </ul>
  </section>
}

fn task_text(shown_count: Int, in_barn: Int) -> Text {
  shown = if shown_count == 1 { "this row" } else { "these {shown_count} rows" }
  if in_barn == 0 { return "The spell has to work on {shown}." }
  "The spell has to work on {shown}, and on {in_barn} more in the barn."
}

fn success_text(trial_count: Int, reader_count: Int) -> Text {
  rows = if trial_count == 1 { "The row" } else { "All {trial_count} rows" }
  "{rows} came out right{if reader_count > 1 { ", whoever read the spell" } else { "" }}."
}

fn failure_text(failure: Failure, shown_count: Int) -> Text {
  row = if failure.trial < shown_count { "row {failure.trial + 1}" } else { "a row from the barn" }
  if failure.reader == :wizard { return "Not yet. The spell goes wrong on {row}." }
  "Not yet. The spell goes wrong on {row} when {failure.reader.title} reads it."
}

view Mark(reader: Reader, is_pass: Bool, is_named: Bool) {
  <span
    class="mark"
    class.pass={is_pass}
    role="img"
    aria-label="{reader.title} {if is_pass { "passes" } else { "fails" }}"
  >
    if is_named { <Portrait reader={reader}/> }
    <Icon name={if is_pass { icons.check } else { icons.x }}/>
  </span>
}
