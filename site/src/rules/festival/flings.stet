// How a fling is recorded, and handed to the critic.
part of festival

// Tiles clack when the gaps between them close.
fn Festival.wobble(edit self) {
  were_parted = parted_joints(@scarecrow)
  @scarecrow.tick()
  still_parted = parted_joints(@scarecrow)
  for joint in were_parted {
    if not still_parted.has(joint) { @cues.push(:clacked(joint)) }
  }
}

fn Festival.record(edit self) {
  edit recording = @recording else return
  pose = pose_of(@scarecrow)
  if @is_winding_up { recording.add_held(pose) } else { recording.add_lashing(pose) }
  if recording.is_complete() { @finish_recording() }
}

fn Festival.finish_recording(edit self) {
  @is_winding_up = false
  recording = @recording.take() else return
  if recording.finish() is some(fling) { @unreviewed = fling }
}

// The rest of this file is what the claims about that mean.

// There's a new recording of the part that's held. If that cut one short, it goes to the critic.
pub spec fn begins_a_fling(before: Festival, after: Festival) -> Bool {
  hold = after.scarecrow.hold else return false
  waiting = match before.recording?.fling {
    some(cut_short) if cut_short.is_worth_copying() => some(cut_short)
    else => before.unreviewed
  }

  after.is_winding_up
    and after.recording?.fling == Fling { grip: hold.grip }
    and after.unreviewed == waiting
    and identical(after.shows, before.shows)
    and after.now == before.now
}

// Every fling has got just as far in both, from its recording to the crowd that it draws.
pub spec fn has_same_flings(one: Festival, other: Festival) -> Bool {
  one.recording == other.recording
    and one.unreviewed == other.unreviewed
    and (one.now, one.critic, one.reviews) == (other.now, other.critic, other.reviews)
    and one.crowd.landings == other.crowd.landings
    and one.shows.size == other.shows.size
    and every index, show in one.shows {
      identical(other.shows[index], Show { ..show, staging: other.shows[index].staging })
    }
}

pub spec fn moves_the_flings_on(before: Festival, after: Festival) -> Bool {
  records_his_pose(before, after)
    and moves_the_critic(before, after)
    and keeps_the_shows(before, after)
}

// What a tick records is the pose that it leaves him in. After a second and a half of lashing, that
// very recording goes to the critic. Nothing else displaces a fling that's waiting.
spec fn records_his_pose(before: Festival, after: Festival) -> Bool {
  (pose, handed_in) = (pose_of(after.scarecrow), with_critic(before, after))
  so_far =
    before.recording?.fling else return after.recording is none and handed_in == before.unreviewed

  if after.is_winding_up or so_far.lashing() + 1 < 3 * second / 2 {
    longer = after.recording?.fling else return false
    if handed_in != before.unreviewed { return false }
    if after.is_winding_up {
      adds_to_pull(so_far, pose, longer)
    } else {
      adds_to_lashing(so_far, pose, longer)
    }
  } else if so_far.is_worth_copying() {
    after.recording is none and handed_in is some(whole) and adds_to_lashing(so_far, pose, whole)
  } else {
    after.recording is none and handed_in == before.unreviewed
  }
}

// The fling that a tick made a show of, or else the one that it left waiting.
spec fn with_critic(before: Festival, after: Festival) -> Fling? {
  if after.reviews == before.reviews { after.unreviewed } else { after.shows.last()?.rumor.fling }
}
