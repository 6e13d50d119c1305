// Each memory has a note. It rings when the memory is kept and sinks when it's erased, and an
// ending plays the tune of those that are left.
import browser
import storage

import ./rules/journey { Journey }
import ./story/memories { Memory }

const pentatonic = [261.63, 293.66, 329.63, 392.0, 440.0, 523.25, 587.33, 659.25, 783.99, 880.0]
const beat = 0.42
const ring = 1.8

data Note { memory: Memory, sinks: Bool }

live setting = storage.slot("sound", true)
pub live is_on = @setting.value

// A browser allows sound only after a click or a key press, so this is made for the first note.
var audio: AudioContext? = none

pub fn toggle() { @setting.set(not @is_on) }

pub fn accompany(before: Journey, after: Journey) {
  if not @is_on { return }
  for index, note in tune(before, after) { play(note, F64(index) * beat) }
}

fn tune(before: Journey, after: Journey) -> List<Note> {
  erased = before.mind.memories.filter(memory => not after.mind.holds(memory))
  ringing =
    after.mind.memories.filter(memory => after.ending is not none or not before.mind.holds(memory))
  erased.map(memory => Note { memory, sinks: true })
    + ringing.map(memory => Note { memory, sinks: false })
}

fn play(note: Note, delay: F64) {
  if @audio is none and window.supports("AudioContext") { @audio = AudioContext() }
  context = @audio else return
  start = context.current_time + delay
  pitch = pentatonic[Int(note.memory) * 3 % pentatonic.size]
  tone = OscillatorNode(context, frequency: pitch, type: :triangle)
  tone.frequency.set_value_at_time(pitch, start)
  if note.sinks {
    tone.frequency.exponential_ramp_to_value_at_time(pitch / 3.0, start + ring)
  }

  volume = GainNode(context, gain: 0.0)
  volume.gain.set_value_at_time(0.0, start)
  volume.gain.linear_ramp_to_value_at_time(0.09, start + 0.02)
  volume.gain.exponential_ramp_to_value_at_time(0.0005, start + ring)
  tone.connect(volume)
  volume.connect(context.destination)
  tone.start(start)
  tone.stop(start + ring)
}
