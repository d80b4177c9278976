import ./gestures { rumor_of }
import ./plane { point }
import ./ticks { second }

test "each crow sings higher than the one before" {
  show = Show { billing: :premiere(0), tale: :county, rumor: rumor_of(:lash), start: 0 }
  tops = List.filled_by(6, rank => song(show, rank).pitches.max() else 0.0)
  for rank in 1..6 { expect tops[rank] > tops[rank - 1] }
}

test "every note of a whole show is one that a browser can play, and a person can bear" {
  var festival = Festival(), notes = List<Note>()
  festival.grab(:hat)
  festival.pull_to(point(each(100.0, 9999.0), 0.0))
  for _ in 0..20 * second {
    festival.tick()
    festival.let_go()
    for cue in festival.take_cues() { notes.append(notes_for(cue, festival)) }
  }

  expect notes.size > 10
  for note in notes {
    expect note.pitches.size >= 2 and note.pitches.all(pitch => 40.0 < pitch < 4000.0)
    expect note.seconds > 0.02 and 0.0 < note.volume < 0.5
  }
}

expect creak(100.0, 101.0) is none
expect creak(100.0, 130.0) is not none
