// How fast a feed is played, if it isn't caught up with at once.

// How many of the feed's seconds pass in each real one.
pub type Speed = Int where it >= 1

pub type Pace { speed: Speed, first_line_at: Moment? = none }

pub fn Pace.new(speed: Speed) -> Pace { Pace { speed } }

// Returns how far into the feed the replay has got after `elapsed`. It starts at the first line
// that it's asked about.
pub fn Pace.position(edit self, next_line_at: Moment, elapsed: Duration) -> Moment {
  start = @first_line_at else next_line_at
  @first_line_at = start
  start + elapsed * @speed
}
