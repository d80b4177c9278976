// Plays notes through the browser's Web Audio.
import browser
import ./rules/score { Note }

// Every note passes through the limiter, so that a pile of them isn't too loud.
data Speaker { context: AudioContext, limiter: DynamicsCompressorNode }

const attack_seconds = 0.004

pub var is_on = true
var is_paused = false
var speaker: Speaker? = none

// A browser allows sound only after a press, a key or a lifted finger, so each of those calls this.
pub action wake() {
  overlap if running

  if not @is_on or @is_paused or not window.supports("AudioContext") { return }
  if @speaker is none {
    context = AudioContext()
    limiter = DynamicsCompressorNode(context)
    limiter.connect(context.destination)
    @speaker = Speaker { context, limiter }
  }

  // If the browser refuses, the next press will ask again.
  context = @speaker?.context else return
  if context.state != :running {
    await context.resume() catch _ { return }
  }
}

// Closing the context also cuts off the notes that are already playing.
pub action toggle() {
  overlap if running

  @is_on = not @is_on
  if @is_on { return wake() }
  context = @speaker.take()?.context else return
  await context.close() catch _ { return }
}

// The notes that are playing wait too, so that a crow's song stays in time with its impression.
pub action set_paused(paused: Bool) {
  overlap if running

  @is_paused = paused
  context = @speaker?.context else return
  if paused {
    await context.suspend() catch _ { return }
  } else {
    await context.resume() catch _ { return }
  }
}

pub fn play(note: Note) {
  Speaker { context, limiter } = @speaker else return

  // Notes that were given to a suspended context would all go off together when it woke.
  if context.state != :running { return }

  start = context.current_time + note.delay
  tone = OscillatorNode(context, type: waveform(note))
  tone.frequency.set_value_curve_at_time(note.pitches[..], start, note.seconds)
  mellow = BiquadFilterNode(context, type: :lowpass, frequency: 2600, q: 4)
  volume = GainNode(context, gain: 0)
  volume.gain.set_value_at_time(0, start)
  volume.gain.linear_ramp_to_value_at_time(note.volume, start + attack_seconds)
  volume.gain.set_value_at_time(note.volume, start + attack_seconds + note.seconds * note.sustain)
  volume.gain.exponential_ramp_to_value_at_time(0.001, start + note.seconds)
  tone.connect(mellow)
  mellow.connect(volume)
  volume.connect(limiter)
  tone.start(start)
  tone.stop(start + note.seconds)
}

fn waveform(note: Note) -> OscillatorType {
  match note.timbre {
    :pure => :sine
    :hollow => :triangle
    :reedy => :sawtooth
  }
}
