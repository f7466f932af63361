// The first screen, where a course is chosen.
import icons { Icon }
import ./game
import ./ride
import ./rules/courses { Course }
import ./trophies { StarRow }

pub view Lobby() {
  <section class="panel lobby" aria-label="Choose a course">
    <h1><small>"The Rolling"</small>" Drum Cage"</h1>
    <p>
      "Each drum sounds as it passes the top, so your speed is the tempo. "
      "Keep the dot in the green to stay on the beat, and the band will join you."
    </p>
    <div class="courses">
      for course in Course.all { <CourseButton course={course}/> }
    </div>
    <div class="row">
      <button class="primary" autofocus on.click={game.start(:player)}>
        <Icon name={icons.play}/>"Start the show"
      </button>
      <button class="ghost" on.click={game.start(:roadie)}>"Watch the roadie"</button>
    </div>
    <p class="keys">
      "Lean with " <kbd>"←"</kbd> " " <kbd>"→"</kbd> " or the two pads. Turn your sound on."
    </p>
  </section>
  <button class="build" on.click={game.open_workshop()}>
    <Icon name={icons.wrench}/>"Build your wheel"
  </button>
}

view CourseButton(course: Course) {
  <button
    class="plain course"
    aria-label={course.title}
    aria-pressed={ride.course == course}
    on.click={game.open_lobby(course)}
  >
    <strong>{course.title}</strong>
    <span class="tempo">"{course.tune().beats_a_minute()} bpm"</span>
    <span class="blurb">{course.blurb}</span>
    if trophies.best_on(course) is some(best) {
      <span class="best">{best.points.with_commas()} <StarRow stars={best.stars}/></span>
    }
  </button>
}
