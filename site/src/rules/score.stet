// What each thing that happens sounds like.
import ./chance { scatter }
import ./cue { Cue }
import ./festival { Festival }
import ./show { Show }
import ./ticks { in_seconds }

pub type Timbre = pure | hollow | reedy

// A note glides through its pitches, which are in hertz. It stays at full volume for `sustain` of
// its length, and then dies away.
pub data Note {
  timbre: Timbre,
  pitches: List<F64>,
  seconds: F64,
  volume: F64,
  sustain: F64 = 0.0,
  delay: F64 = 0.0,
}

pub fn notes_for(cue: Cue, festival: Festival) -> List<Note> {
  match cue {
    :flung(strength) => [boing(110.0 + 90.0 * strength, 0.3 + strength, 0.08 + 0.25 * strength)]
    :clacked(joint) => [clack(festival.now + joint * 31)]
    :star_awarded => [Note { timbre: :pure, pitches: [1568.0, 1568.0], seconds: 1.2, volume: 0.15 }]
    :turn_began(rank) => if festival.show_of(rank) is some(show) { [song(show, rank)] } else { [] }
    :pasted(_) => chimes([1047.0, 1319.0, 1568.0], 0.09)
    :twanged => [boing(70.0, 1.4, 0.4)] + laughter(festival.crowd.seated(festival.now) / 6)
    :ceremony_began => chimes([523.0, 659.0, 784.0, 1047.0, 784.0, 1047.0, 494.0], 0.25)
    :plucked(strength) => [boing(80.0 + 40.0 * strength, 0.8, 0.2 + 0.15 * strength)]
    :tossed(rank) => [caw(620.0 + 70.0 * F64(rank))]
  }
}

// The rubber squeaks each time it's drawn out by another notch, and higher the tauter it is.
pub fn creak(from: F64, to: F64) -> Note? {
  if (from / 22.0).floor() == (to / 22.0).floor() { return none }
  pitch = 180.0 + min(to, 900.0) * 0.8
  Note { timbre: :hollow, pitches: [pitch, pitch * 1.2], seconds: 0.07, volume: 0.07 }
}

fn boing(pitch: F64, seconds: F64, volume: F64) -> Note {
  pitches = List.filled_by(60, step => {
    wobble = F64(step).cos() * 0.3 * (F64(step) / -30.0).exp()
    pitch * (1.0 + F64(step) / 90.0 + wobble)
  })

  Note { timbre: :hollow, pitches, seconds, volume, sustain: 0.15 }
}

fn chimes(tune: [F64], beat: F64) -> List<Note> {
  List.filled_by(tune.size, place => Note {
    timbre: :pure,
    pitches: [tune[place], tune[place]],
    seconds: 4.0 * beat,
    volume: 0.08,
    delay: beat * F64(place),
  })
}

fn clack(seed: Int) -> Note {
  pitch = 1500.0 + 2200.0 * scatter(seed, 0)
  Note {
    timbre: :hollow,
    pitches: [pitch, pitch * 0.8],
    seconds: 0.035,
    volume: 0.07,
    delay: scatter(seed, 1) * 0.03,
  }
}

fn caw(pitch: F64) -> Note {
  Note {
    timbre: :reedy,
    pitches: [pitch * 0.8, pitch, pitch * 0.9, pitch * 0.6],
    seconds: 0.2,
    volume: 0.06,
    sustain: 0.6,
  }
}

fn laughter(voices: Int) -> List<Note> {
  List.filled_by(voices, voice => Note {
    ..caw(380.0 + 300.0 * scatter(voice, 2)),
    delay: 0.8 + 1.8 * scatter(voice, 3),
  })
}

// A crow sings its impression like a kazoo, going up as it stretches, so the tune gets wilder too.
fn song(show: Show, rank: Int) -> Note {
  pitches = show.rumor.path(rank).map(at => 170.0 + min(at.length(), 2500.0) * 0.35)
  Note {
    timbre: :reedy,
    pitches: [170.0] + pitches + [170.0],
    seconds: in_seconds(pitches.size) + 0.05,
    volume: 0.045 + 0.008 * F64(rank),
    sustain: 0.65,
    delay: 0.2,
  }
}
