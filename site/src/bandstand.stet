// The band at the front of the stage, and the beats by which it judges the drummer.
import ./game
import ./musician { Musician }
import ./ride
import ./rules/band { Member, beats_remembered, members_of }
import ./rules/coach

pub view Bandstand() {
  live playing = members_of(game.shot.lineup)

  <ul class="band" aria-label="The band" style.--pulse={game.shot.pulse()}>
    for member in Member.all {
      <li class={member.name} class.playing={@playing.has(member)}>
        <Musician member={member}/>
        <span class="name">{member.label}</span>
        if not @playing.has(member) { <span class="sr-only">" is off stage"</span> }
      </li>
    }
  </ul>
}

pub view RecentBeats() {
  live recent = ride.show.band.recent()

  <div class="recent-beats">
    <div
      class="marks"
      role="img"
      aria-label="{ride.show.band.kept_lately()} of the last 8 beats on time"
    >
      for _ in @recent.size..beats_remembered { <span class="waiting"></span> }
      for i, mark in @recent key i { <span class={mark.name}></span> }
    </div>
    <p>{coach.outlook(ride.show.band)}</p>
  </div>
}
