// The time that a region stamps its requests with. It's the latest that the region has read on its
// own clock or been told of, plus however long ago that was.
//
// A region has to follow a fast clock that it hears from, so that names become final. If it then
// stood still until its own clock caught up, its stamps would say nothing about who asked first.

// What a region's two instruments show at one moment, in microseconds.
pub data Reading {
  clock: Int,  // The time of day, which may be wrong, and jumps when it's set.
  timer: Int,  // This is never set, so it measures how long things take. It may start anywhere.
}

pub type Timekeeper {
  // How far the time is ahead of the timer. Kept against the clock, this would make a slow clock
  // that's put right into a fast one.
  lead: Int? = none,
}

pub fn Timekeeper.new() -> Timekeeper { Timekeeper {} }

// Whether the time is at least this when the timer shows that, and keeps up with it from then on.
pub spec fn Timekeeper.has_reached(self, time: Int, timer: Int) -> Bool {
  @lead is some(lead) and timer + lead >= time
}

// Whether this time is later than each that's been reached, by at least as long as has passed
// since.
pub spec fn Timekeeper.is_not_ahead_of(self, time: Int, timer: Int) -> Bool {
  every past: Int, then: Int {
    if @has_reached(past, then) { time - past >= timer - then }
  }
}

pub spec fn keeps_pace(before: Timekeeper, after: Timekeeper) -> Bool {
  every time: Int, timer: Int {
    if before.has_reached(time, timer) { after.has_reached(time, timer) }
  }
}

// Moves up to a time that has just been read or heard, if that's later, and returns the time.
pub fn Timekeeper.catch_up(edit self, time: Int, timer: Int) -> Int {
  claim result >= time and @has_reached(result, timer)

  // The time never stands still or goes back, whatever happens to a clock.
  claim (old self).is_not_ahead_of(result, timer)

  // Nor does it run ahead of all that it's been given, so errors never add up.
  claim (result == time or (old self).has_reached(result, timer))
    and not @has_reached(result + 1, timer)

  offered = time - timer
  lead = max(@lead else offered, offered)
  @lead = lead
  timer + lead
}
