// Rules about a whole run of a session's calls.
part of session

// A flush ends, whatever came before it. This makes the calls that a connection does for a flush,
// and is only here to be proved.
pub fn Session.flush_to_the_end(edit self) -> Summary {
  claim terminates
  claim never panics except [playback.too_many_frames]
  claim @is_on_last_pose() and not @is_playing()
  claim rules.begins_with(@recording(), (old self).recording())
  claim if (old self).is_playing() {
    @has_played((old self).sent())
  } else {
    identical(self, old self)
  }

  if @flush() is some(summary) { return summary }
  _ = @next_frame()
  loop {
    invariant @is_flushed()
    invariant rules.begins_with(@recording(), (old self).recording())
    invariant @sent() == (old self).sent()
    decreases @work_left()

    if @finish_gesture() is some(summary) { return summary }
    _ = @next_frame()
  }
}

spec fn Session.recording(self) -> [Pose] {
  playback = @playback else return []
  playback.player.recording
}

spec fn Session.work_left(self) -> Int {
  playback = @playback else return 0
  if playback.player.has_arrived() { 0 } else { playback.player.work_left() + 1 }
}
