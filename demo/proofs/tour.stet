// Proves the tour's way to make a set from a shift's hours. The claims are kept out of main.stet,
// so that it stays short enough to copy.
import arcs { ArcSet }
import ../main as tour { day }

// This isn't a `proof fn`, since `hours` refuses some shifts. The claims are about all the others.
pub fn a_shift_holds_just_the_times_that_it_passes(start: Int, end: Int) -> ArcSet {
  claim result.circle == day
  claim if start < end {
    every minute in 0..day.period {
      result.holds(minute) == ((minute - start * 60).floor_mod(day.period) < (end - start) * 60)
    }
  }

  tour.hours(start, end)
}

pub fn any_shift_that_ends_after_it_starts(start: Int, end: Int) {
  require start < end
  claim never panics

  _ = tour.hours(start, end)
}
