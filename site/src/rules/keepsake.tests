import ./festival { Festival }
import ./gestures { fling_of, record, whirl_saved_as_soup, shake_saved_as_oil }
import ./plane { point }
import ./pose { Offset, Pose }
import ./rumor { Rumor }
import ./scrapbook { Scrapbook }
import ./skeleton { Grip }
import ./stage { Stage }
import ./staging { Staging }
import ./verdicts { tales_of }

const wave = fling_of(:wave)

test "any fling that can be made is read back exactly" (
  grip: Grip,
  size: u8,
  pace: (i8, i8),
  ticks: u8,
) {
  path = List.filled_by(1 + Int(ticks).pow(2) / 100, tick => {
    swung = point(F64(pace.0), F64(pace.1)) * (F64(tick) / 300.0)
    point(swung.x.cos(), swung.y.sin()) * (40.0 + 12.0 * F64(size))
  })

  fling = record(grip, path) else return
  tale = tales_of(each(manner_of(fling), old_manner_of(fling)))[0]
  expect cutting_from(tale, text_of(fling)) == Cutting { tale, fling }
}

test "a saved cutting that's cut short, or has a byte changed, is left out or is just as it was" (
  place: u16,
  byte: u8,
) {
  text = text_of(wave)
  at = Int(place) % text.size
  expect cutting_from(:corn, text[..at]) is none
  changed = concat([text.bytes[..at], [byte], text.bytes[at + 1..]]).utf8_lossy()
  expect (cutting_from(:corn, changed)?.fling else wave) == wave
}

test "a fling that no hand could have made is left out, even if its checksum is right" {
  far = Pose { body: Offset { y: -1_000_000 } }
  fling = each(
    Fling { ..wave, poses: [] },
    Fling { ..wave, poses: [], windup: 0 },
    Fling { ..wave, windup: -1 },
    Fling { ..wave, windup: 271 },
    Fling { ..wave, poses: wave.poses + [Pose {}] },
    Fling { ..wave, poses: [far] + wave.poses[1..] },
    Fling { ..wave, poses: List.filled(361, wave.poses[89]), windup: 361 },
    Fling { ..wave, poses: List.filled(200, Pose {}) },
  )

  for tale in Tale.all { expect cutting_from(tale, text_of(fling)) is none }
}

test "a cutting isn't read as another kind of rumor, or with another grip" {
  expect cutting_from(:corn, text_of(wave)) is not none
  expect cutting_from(:soup, text_of(wave)) is none
  expect cutting_from(:corn, text_of(wave).replace("left_sleeve", "right_sleeve")) is none
}

test "a forged fling that's let in can still be copied and fitted to a phone" (
  grip: Grip,
  places: [(i16, i16); 12],
  windup: u8,
) {
  parts = places.map(((x, y)) => Offset { x: x / 2, y: y / 2 })
  poses = List.filled_by(3, tick => Pose {
    head: parts[tick],
    left: parts[tick + 3],
    right: parts[tick + 6],
    body: parts[tick + 9],
  })

  text = text_of(Fling { grip, poses, windup: windup % 4 })
  for cutting in Tale.all.filter_map(tale => cutting_from(tale, text)) {
    rumor = Rumor(cutting.fling, cutting.tale.manner)
    expect Staging.fitting(rumor, Stage.fitting(390.0, 694.0)).scale > 0.0
  }
}

// The checksums are of what the crows performed when these were earned.
test "a cutting whose fling would now be another kind has the encore that it always had" {
  (tale, text, checksum) =
    each((Tale.soup, whirl_saved_as_soup, 650350228), (Tale.oil, shake_saved_as_oil, 345203543))
  var book = Scrapbook(), festival = Festival()
  _ = book.paste(cutting_from(tale, text) else panic("it was left out"))
  festival.restock(book)
  festival.ask_for_encore(tale)
  festival.tick()
  expect festival.shows.map(show => show.tale) == [tale]
  poses = festival.shows[0].rumor.impressions.flat_map(impression => impression)
  expect checksum_of(Fling { grip: :hat, poses }) == checksum
}
