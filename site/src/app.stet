import widgets/tooltips
import ./audio/speaker { Speaker, WebAudio }
import ./bandstand { Bandstand, RecentBeats }
import ./controls { LeanPads }
import ./corner { Corner }
import ./game
import ./hud { Countdown, CourseMap, Gauge, Headline, RoadieNotice, Scoreboard }
import ./keys
import ./lobby { Lobby }
import ./pause { PauseMenu }
import ./results { Results }
import ./ride
import ./stage { Stage }
import ./timeline { Timeline }
import ./workshop { Workshop }

with Speaker = WebAudio {}

// The stage and the corner stay in place while the screens over them come and go.
view Page() {
  <main class="dark" on.keydown={keys.key_down(event)} on.keyup={keys.key_up(event)}>
    if game.phase is :workshop(_) { <Workshop/> } else { <Stage/> }
    <Corner/>
    match game.phase {
      :lobby => <LobbyScreen/>
      :rolling | :paused(_) => <ShowScreen/>
      :playback => <PlaybackScreen/>
      :workshop(_) => {}
    }
    <tooltips.Tooltips/>
  </main>
}

view LobbyScreen() {
  <Gauge/>
  <Lobby/>
}

view ShowScreen() {
  <Scoreboard/>
  <CourseMap/>
  <Countdown/>
  <Headline/>
  <Bandstand/>
  <RecentBeats/>
  if ride.show.ending is none { <Gauge/> }
  match ride.driver {
    :player => <LeanPads/>
    :roadie => <RoadieNotice/>
  }
  if game.phase is :paused(cause) { <PauseMenu cause={cause}/> }
}

view PlaybackScreen() {
  <Bandstand/>
  <Timeline/>
  <Results/>
}
