// A cutting as the browser keeps it. What's read back may have been damaged in any way.
import json { Json }
import ./fling { Fling }
import ./manner { manner_of }
import ./old_manner { old_manner_of }
import ./scrapbook { Cutting }
import ./verdicts { Tale }

data Keepsake { fling: Fling, checksum: Int }
Keepsake is Json { is_saved = true }

pub const key_prefix = "scrapbook/"

pub fn key_of(tale: Tale) -> Text { "{key_prefix}{tale.name}" }

pub fn text_of(fling: Fling) -> Text {
  json.encode(Keepsake { fling, checksum: checksum_of(fling) })
}

// Returns none if the text is damaged.
pub fn cutting_from(tale: Tale, text: Str) -> Cutting? {
  claim if result is some(cutting) {
    cutting.tale == tale
      and 0 < cutting.fling.windup <= cutting.fling.poses.size
      and (manner_of(cutting.fling) == tale.manner or old_manner_of(cutting.fling) == tale.manner)
  }

  // A whole cutting is read, whichever of the two rules sorted its fling when it was saved.
  claim if json.try_decode<Keepsake>(text) is some(kept) and kept.is_whole() {
    if manner_of(kept.fling) == tale.manner or old_manner_of(kept.fling) == tale.manner {
      result == Cutting { tale, fling: kept.fling }
    }
  }

  keepsake = try json.try_decode<Keepsake>(text)
  if not keepsake.is_whole() { return none }

  fling = keepsake.fling
  is_in_place = old_manner_of(fling) == tale.manner or manner_of(fling) == tale.manner
  if is_in_place { Cutting { tale, fling } } else { none }
}

fn Keepsake.is_whole(self) -> Bool { @fling.is_plausible() and @checksum == checksum_of(@fling) }

// A fling with a pose missing, or a digit changed, would still look like a fling.
fn checksum_of(fling: Fling) -> Int {
  var sum = 3 * fling.windup + Int(fling.grip)
  for pose in fling.poses {
    for part in pose.parts() {
      sum = (sum * 961 + part.x * 31 + part.y).floor_mod(1_000_000_007)
    }
  }

  sum
}
