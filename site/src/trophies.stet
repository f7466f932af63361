// Keeps the best results in the browser, and draws stars.
import icons { Icon }
import storage
import ./rules/bests { Best, Bests }
import ./rules/courses { Course }
import ./rules/review { Review, Stars }
import ./rules/show { Show }

live saved = storage.slot("bests", Bests {}, shows_notice: false)

pub live is_unsaved = @saved.has_failed

pub fn best_on(course: Course) -> Best? { @saved.value.courses.get(course.name) }

// Returns true for a new record. A show that didn't reach the finish isn't kept.
pub fn record(show: Show) -> Bool {
  (name, best) = (show.course.name, Best { points: show.points, stars: Review(show).stars })
  best.stars > 0 and @saved.change(it => it.record(name, best))
}

pub view StarRow(stars: Stars) {
  <span class="stars" role="img" aria-label="{stars} of 3 stars">
    for star in 0..3 {
      <span class.earned={star < stars}><Icon name={icons.star}/></span>
    }
  </span>
}
