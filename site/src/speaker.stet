// The device's loudspeaker. It's a port, so that a test can listen to it.
import browser

// A tone slides from one pitch to another, in hertz.
pub data Tone { from: F64, to: F64, seconds: F64, delay: F64 = 0.0 }

pub port Speaker {
  play(tone: Tone)

  // Returns false if the device has no voice.
  speak(words: Str, pitch: F64) -> Bool
}

// A browser allows sound only after a click or a key press, so this is made for the first tone.
var audio: AudioContext? = none

pub data BrowserSpeaker {}

pub BrowserSpeaker is Speaker {
  fn play(self, tone: Tone) {
    if speaker.audio is none and window.supports("AudioContext") { speaker.audio = AudioContext() }
    context = speaker.audio else return

    start = context.current_time + tone.delay
    end = start + tone.seconds
    source = OscillatorNode(context, type: :triangle)
    source.frequency.set_value_at_time(tone.from, start)
    source.frequency.exponential_ramp_to_value_at_time(tone.to, end)
    volume = GainNode(context)
    volume.gain.set_value_at_time(0.12, start)
    volume.gain.exponential_ramp_to_value_at_time(0.002, end)
    source.connect(volume)
    volume.connect(context.destination)
    source.start(start)
    source.stop(end)
  }

  fn speak(self, words: Str, pitch: F64) -> Bool {
    if not window.supports("speechSynthesis") { return false }

    utterance = SpeechSynthesisUtterance(words)
    utterance.lang = "en"
    utterance.pitch = pitch
    window.speech_synthesis.cancel()
    window.speech_synthesis.speak(utterance)
    true
  }
}
