// When an aborted job is run again.

pub data Rerun { pause: Duration }
