// The roadie can drive the cage, to show how it's done. The roadie has only the player's controls.
import ./cage { Push }
import ./rotation { beat_ticks }
import ./show { Show }
import ./tape { step_ms }

pub fn choose_push(show: Show) -> Push {
  cage = show.cage
  if cage.flight is not none {
    is_time_to_land = show.track.flight_left(cage.distance, 1) < 5 * beat_ticks / 2
    if not is_time_to_land { return :forward }
  }

  wanted_pace = 1.0 + 1.5 * F64(show.lateness()) / F64(show.tune.beat)
  if cage.pace < wanted_pace - 0.03 { return :forward }
  if cage.pace > wanted_pace + 0.03 and cage.flight is none { :back } else { :upright }
}

pub fn drive_to(edit show: Show, time: Int) {
  while show.now() + step_ms <= time and not show.is_over() { show.step(choose_push(show)) }
}
