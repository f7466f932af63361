// The figures and hints that lie over the stage.
import ./game
import ./picture/camera { gauge_foot }
import ./picture/outline { Outline }
import ./ride
import ./rules/coach
import ./rules/timing { leeway }
import ./stage

pub view Scoreboard() {
  <dl class="scoreboard">
    <div>
      <dt>"Points"</dt>
      <dd class="points">{ride.show.points.with_commas()}</dd>
    </div>
    <div>
      <dt>"Your tempo"</dt>
      <dd class="tempo">
        {coach.tempo(ride.show, game.shot)}
        <small>" / {ride.show.tune.beats_a_minute()}"</small>
      </dd>
    </div>
  </dl>
}

pub view CourseMap() {
  live outline = Outline(ride.course.track())

  <svg class="map" viewBox={@outline.view_box} role="img" aria-label="Where you are on the course">
    <path d={@outline.path}/>
    <circle cx={game.shot.hub.x} cy={-game.shot.hub.y} r="150"/>
  </svg>
}

// This rides above the wheel, where the player is already looking.
pub view Gauge() {
  live advice = coach.advice(ride.show, game.shot)
  live beat = F64(ride.show.tune.beat)

  <div
    class="gauge {@advice.name}"
    style.left="{stage.camera.screen_x(game.shot.hub.x)}px"
    style.top="{stage.camera.screen_y(gauge_foot(game.shot))}px"
  >
    if game.phase != :lobby { <p>{@advice.words}</p> }
    <svg viewBox="-54 -5 108 10" aria-hidden="true">
      <rect class="scale" x="-52" y="-2" width="104" height="4" rx="2"/>
      <rect
        class="pocket"
        x={-100.0 * F64(leeway) / @beat}
        y="-3.5"
        width={200.0 * F64(leeway) / @beat}
        height="7"
        rx="3.5"
      />
      <circle cx={100.0 * F64(coach.drift(game.shot)) / @beat} r="3.6"/>
    </svg>
  </div>
}

pub view Countdown() {
  if coach.seconds_to_curfew(ride.show, ride.time.to_int_clamped(0)) is some(seconds) {
    <p class="countdown" role="timer">"Curfew in {seconds}"</p>
  }
}

pub view Headline() {
  live news = coach.news(ride.show, ride.time.to_int_clamped(0))

  <div class="headline" role="status">
    if @news is some(news) {
      <p key={news.at} class.bad={not news.is_good}>{news.words}</p>
    }
  </div>
}

// This takes the lean pads' place while the roadie drives.
pub view RoadieNotice() {
  <div class="stand-in">
    "The roadie is driving"
    <button class="primary" on.click={game.start(:player)}>"Your turn"</button>
  </div>
}
