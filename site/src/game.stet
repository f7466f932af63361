// The show that's on, and its clock.
import ./rules/roadie
import ./rules/show { Show }
import ./rules/snapshot { Snapshot }
import ./rules/tape { step_ms }

// A stall of the page counts for no more than this, so the wheel can't run far unattended.
const longest_frame = 250.0

pub var show = Show(:soundcheck)

// How many milliseconds into the show the picture is.
pub var time = 0.0

pub live shot = Snapshot(@show, @time)

pub fn pass_time(frame: F64) {
  @time += min(frame, longest_frame)
  roadie.drive_to(edit @show, @time.to_int_clamped() + step_ms)
  if @show.is_over() { (@show, @time) = (Show(@show.course), 0.0) }
}
