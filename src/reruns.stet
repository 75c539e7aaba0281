// When an aborted job is run again.

// What's to come for a job, from its next abort on.
pub data Rerun {
  pause: Duration,
  longest_pause: Duration,  // If pauses don't double, this is the same.
} where 0s <= pause <= longest_pause

// Returns what's to come once this rerun has been used.
pub fn Rerun.next(self) -> Rerun { Rerun { ..self, pause: min(@pause * 2, @longest_pause) } }
