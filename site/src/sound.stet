// The farm's noises, and the readers' voices.
import icons { Icon }
import storage
import ./rules/animals { Animal }
import ./rules/readers { Reader }
import ./speaker { Speaker, Tone }

live muted = storage.slot("muted", false)

table call_of(animal: Animal) -> Tone {
  :duck  => Tone { from: 520.0, to: 330.0, seconds: 0.14 }
  :hen   => Tone { from: 620.0, to: 940.0, seconds: 0.08 }
  :goose => Tone { from: 300.0, to: 440.0, seconds: 0.2 }
  :moose => Tone { from: 150.0, to: 95.0, seconds: 0.35 }
  :cat   => Tone { from: 820.0, to: 540.0, seconds: 0.3 }
  :rat   => Tone { from: 1700.0, to: 2300.0, seconds: 0.07 }
  :pig   => Tone { from: 190.0, to: 260.0, seconds: 0.12 }
}

const vanishing = Tone { from: 900.0, to: 180.0, seconds: 0.12 }

table pitch_of(reader: Reader) -> F64 {
  :wizard   => 0.6
  :pip      => 1.8
  :marigold => 1.3
  :bram     => 0.9
}

// A charm sounds like the first animal that it makes.
pub fn announce(made: [Animal]) { play(made.first().map(call_of) else vanishing) }

pub fn fanfare() {
  for index, pitch in [523.25, 659.25, 783.99, 1046.5] {
    play(Tone { from: pitch, to: pitch, seconds: 0.3, delay: 0.25 + F64(index) * 0.11 })
  }
}

fn play(tone: Tone) {
  if not @muted.value { Speaker.play(tone) }
}

// Returns false if this browser has no voice. This is only done on request, so it isn't muted.
pub fn speak(reader: Reader, words: Str) -> Bool { Speaker.speak(words, pitch_of(reader)) }

pub view SoundSwitch() {
  live label = if @muted.value { "Turn the noises on" } else { "Turn the noises off" }

  <button
    class="icon ghost"
    aria-label={@label}
    data-tip={@label}
    on.click={@muted.set(not @muted.value)}
  >
    <Icon name={if @muted.value { icons.volume_x } else { icons.volume_2 }}/>
  </button>
}
