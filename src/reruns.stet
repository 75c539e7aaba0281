// Whether an aborted job is run again, and when.

// What's to come for a job, from its next abort on.
pub data Rerun {
  pause: Duration,
  longest_pause: Duration,  // If pauses don't double, this is the same.
  limit: Size? = none,      // How many more times the job may be run again.
} where 0s <= pause <= longest_pause

// Returns what's to come after one more rerun, or none if the limit doesn't allow one.
pub fn Rerun.next(self) -> Rerun? {
  claim (result is none) == (@limit == 0)
  claim if result is some(after) {
    after.pause == min(@pause + @pause, @longest_pause)
      and after.longest_pause == @longest_pause
      and if @limit is some(limit) { after.limit == limit - 1 } else { after.limit is none }
  }

  var next = Rerun { ..self, pause: min(@pause * 2, @longest_pause) }
  if @limit is some(limit) { next.limit = try Size.of(limit - 1) }
  next
}
