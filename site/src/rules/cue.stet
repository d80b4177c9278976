// Something that has just happened at the festival, for the page to show or to sound.
pub type Cue = star_awarded | turn_began(rank: Int)
