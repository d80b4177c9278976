// Something that has just happened at the festival, for the page to show or to sound.
import ./verdicts { Tale }

// A strength is from 0 to 1.
pub type Cue =
  | flung(strength: F64)
  | clacked(joint: Int)
  | star_awarded
  | turn_began(rank: Int)
  | pasted(Tale)
  | twanged
  | ceremony_began
  | plucked(strength: F64)
  | tossed(rank: Int)

// A cue, and the tick at which it came.
pub data Happening { cue: Cue, at: Int }
