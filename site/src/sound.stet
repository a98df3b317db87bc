// Every sound is a xylophone's, as is traditional for skeletons.
import browser
import storage

// The catches play this in turn. Each note is in semitones from the G above middle C.
const tune = [0, 3, 0, 2, 3, 0, 3, 7, 5, 3, 2, 5, 8, 7, 11, 12]
const g_hertz = 392.0

live muting = storage.slot("muted", false)
pub live is_muted = @muting.value

var audio: AudioContext? = none

pub fn toggle() { @muting.set(not @is_muted) }

// A browser allows sound only after a click or a key, so call this from the handler of one.
pub fn wake() {
  if @audio is none and window.supports("AudioContext") { @audio = AudioContext() }
}

// `count` is how many bones had been caught before this one.
pub fn caught(count: Int) { strike(tune[count % tune.size], 0.3, 0.5) }
pub fn missed() { strike(-17, 0.15, 0.1) }
pub fn glow_moved() { strike(24, 0.025, 0.04) }

// `force` runs from 0 to 1.
pub fn clatter(force: F64) { strike(7 + Random.below(14), 0.02 + 0.12 * force, 0.07) }

pub fn homecoming() {
  for beat, note in [0, 4, 7, 12, 7, 12, 16] { strike(note, 0.25, 0.6, delay: 0.11 * F64(beat)) }
}

pub fn sunrise() {
  for beat, note in [3, 2, 1, 0, -12] { strike(note, 0.25, 0.7, delay: 0.28 * F64(beat)) }
}

// A wooden bar's first overtone is three times its pitch, and dies sooner.
fn strike(note: Int, loudness: F64, seconds: F64, delay: F64 = 0.0) {
  context = @audio else return
  if @is_muted { return }

  start = context.current_time + delay
  for overtone in [1.0, 3.0] {
    end = start + seconds / overtone
    tone = OscillatorNode(context, frequency: g_hertz * overtone * (F64(note) / 12.0).exp2())
    volume = GainNode(context)
    volume.gain.set_value_at_time(loudness / overtone, start)
    volume.gain.exponential_ramp_to_value_at_time(0.001, end)
    tone.connect(volume)
    volume.connect(context.destination)
    tone.start(start)
    tone.stop(end)
  }
}
