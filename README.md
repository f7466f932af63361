# The Rolling Drum Cage

Roll a drummer in a wheel across a stadium stage. Each of the wheel's drums sounds as it passes the top, so your speed is the tempo, and rolling backward plays the pattern in reverse. Stay on the beat over ramps, loops and jumps, and a band joins you one by one. At the finish, your run plays back as a song, which you can save as a WAV file. You can build your own wheel, to make the beat your own. Every sound is synthesized in the page.

    stet run --watch       # serves it at http://127.0.0.1:8080
    stet test              # needs Node 22.15 or later, and Chromium
    stet test --scripts    # also records the built page's sound, and needs Python 3.10 or later
    stet prove
    stet release           # writes the site to site/dist

It's written in Stet, whose pages are experimental. It has been tried only in Chromium. The smallest windows that have to work are 360 by 680 and 740 by 360.

## How to play

- **Lean** with ← and →, with A and D, or with the two pads on the screen. Esc pauses, and M mutes.
- **Keep the dot in the green.** Near the band's tempo the wheel settles onto the beat, which is enough on the flat. Lean into a climb, and lean back on the way down. Taps work better than holding. On the ground, the green turns gray at under half or over one and a half times the band's tempo, in either direction.
- **In the air,** hold a lean to spin a fill, and let go in time to land on the beat.
- **Watch the roadie** drives a course for you, with the same controls.
- **Build your wheel,** in the lobby or the pause menu, opens the workshop. Done or Esc leaves it.

## The rules

**The wheel.** The rim has sixteen evenly spaced places, numbered as they reach the top going forward, and place 1 is marked. Each is empty or holds one of twelve drums, and drums may repeat. Places 1, 5, 9 and 13 are big, and can't be empty. Standard has kick, hat, snare, ride, bass drum, tom, clap and open hat in the odd places. A show starts with place 16 just past the top.

**Drums.** On any wheel, in a show or under Listen, each drum sounds exactly once each time it crosses the top, in either direction, in the order that the rotation dictates. An empty place never sounds.

**Every wheel rides alike.** The same leans give the same ride, band, points and stars on every wheel, and the show ends at the same moment. One wheel serves every course, and the roadie too. A show begins with the saved wheel, and Start over and Roll again begin a new show.

**Pausing.** Only the menu's own buttons or a fresh Esc end a pause, and holding Esc or Enter down doesn't. A tap or a click anywhere else does nothing, except that Mute works, by its button or by M, and leaves the show paused.

**Changing the wheel in a show.** From any pause, the workshop opens on the saved wheel, and Done or Esc returns to the pause menu as it was. The show then takes whichever wheel the workshop showed, and a change is heard when its place next crosses the top. Apart from that, another tab can't change a show that's under way. A visit, however long, never changes the ride, the band, the points or the stars, and loses and repeats none of the show's sounds.

**The workshop.** A place's list outlines and ticks the drum that's in it. Putting a drum in a place sounds it once, unless Listen is on. The ready-made wheels are Standard, Rock, Disco and Reggaeton. Undo takes back one change at a time, as far as the workshop's opening, and choosing a ready-made wheel is one change. Choosing what's already there isn't a change. If another tab changes the wheel, Undo starts afresh from there, so that it can't erase that tab's work.

**Listen** turns the wheel on the spot, forward from place 1, at the chosen course's tempo, with the click and no band. Reverse changes its direction where it stands, and the click goes on as it was. A change is heard when its place next crosses the top. Leaving, hiding the page or losing the sound turns Listen off, and it stays off.

**The saved wheel.** The browser remembers each change at once. A saved wheel that's unreadable, or breaks the rules above, gives Standard and leaves the bests alone. If nothing can be saved, the workshop says so, and the wheel lasts until a reload.

**If nothing can be saved,** because storage is full or blocked, no message covers a control. Mute works and says nothing. If your best couldn't be saved, the results of a show that you finished say so. The muting and the best then last until a reload.

**Timing.** Only the drums in the four big places are judged, whatever they are. They belong on the band's beats, and any of them will do on any beat. A beat is kept if just one big drum sounds within half a beat of it, and that one is within 90 ms. The first two bars aren't judged. When the wheel is in the pocket going forward, and lined up so that place 1 falls on the first beat of the band's bar, the hint says "On the one". That earns nothing.

**The band.** At each bar line, the band looks at the last eight beats, on any ground. If seven or more were kept, a member joins, and if four or fewer were, the latest to join leaves. The bassist never leaves. Nobody joins or leaves after the finish, or while the wheel is in the air: the band waits for the first bar line after the landing. However high the wheel goes, the picture pulls back to keep the stage's floor above the band's heads.

**Jumps.** A jump can be taken from either side, and always lasts the same time. The beats in the air are all kept if the wheel lands with its turn within 90 ms of the beat. Otherwise they're all lost, with the fill and some speed. A beat counts as in the air if the flight comes within half a beat of it.

**Points.** A kept beat earns 10 points for each member of the band, and so does each extra hit of a fill that lands. A fill's hits are counted as they would be on Standard. Ground that you've already covered earns nothing, so a beat pays only if the wheel was on new ground from half a beat before it until it was judged.

**Stars.** Finishing earns a star, being 85% on the beat earns two, and 95% earns three. A kept beat that earns no points, because of ground already covered, is left out of both sides of that share. A lost beat always counts, and with no beats to count it's 0%. The browser remembers your best on each course, from the moment that you pass the flag.

**The curfew.** A show that hasn't finished in four minutes is ended, with no stars, and isn't saved as a best. From 3:30 until the judging ends, the page shows the seconds left, rounded up. A wheel that's in the air at 4:00 is judged until it lands, and the count stays at 0.

**Playback.** It has the same hits at the same times, with the same band, even if frames take up to 250 ms. If the wheel was changed, the playback and the saved file have each drum as it was heard, and the picture changes wheels where the show did. Seeking cuts off the sound from the old place. Pausing lets the sounds that have started ring out, and keeps the rest until you play again. Roll again, Courses and a reload drop a song that hasn't been saved, without asking.

**The results** put no button where a lean pad was, or within a finger's reach of it, so steering can't drop the song. In a small window their buttons are above the figures.

**Saving the song.** One press gives one file, which is the same with or without a network. It's mixed in a worker, whose script is fetched at the press. If that hasn't come in three seconds, the page mixes the song itself, and stands still meanwhile.

**The timeline** has a named lane for each different drum on the wheel, in the order of their first places. The drums that later wheels brought come after those, and a wheel that was replaced before the show moved on adds none. It counts the hits that really sounded. A tap, a click or a drag goes to the moment that's drawn under it, and the arrow keys move by whole seconds.

**The picture.** On the flat, it shows at least four beats of the stage ahead of the wheel's hub. It pulls back as far as it takes to keep the gauge clear of the figures and the map.

**Waking the sound.** Starting, carrying on, playing the song and the workshop's sounds each wait up to two seconds for the sound card, and then go on in silence.

**Losing the sound.** When sound that was running stops, as in a phone call, a show pauses, whoever is driving, and its menu says "The sound was interrupted". A playback pauses too. Either stays paused until you go on, even if the sound comes back, and going on with the sound back loses and repeats no hit. If you go on in silence, it doesn't pause again until the sound has run and stopped again. Muting never causes a pause, though a muted show still pauses if the system stops its sound. The lobby never pauses, and a show that's paused already keeps its plain menu.

**Stalls.** If a frame of a live show takes more than about 40 ms, the sound can slip by that much. No sound is lost or changes places, and the playback keeps the times at which the drums crossed the top. Once the sound trails the picture by over 160 ms, it catches up by shortening gaps, by at most half.

## What's proved

These hold for every input, in any call that returns. A show is recorded on a *tape*, which has each place that crossed the top and each of the band's notes. A *mark* says whether a beat was kept.

The proofs cover the rules one at a time. That the page calls the right rule at the right moment, and shows or plays its answer, is only tested. So are the length of a bar and where the flag stands. Each point names any gap of its own.

**The drums and the playback** (in site/src/rules)

- The tape has exactly the places that crossed the top, in the rotation's order, each at the time of its 5 ms step. Rolling back over the same places gives them in reverse. On the ground, the wheel turns just as far as it travels (wheel.stet, tape.stet, show.stet).
- On any wheel, each crossing sounds the drum in its place once, at its time and in its order, and an empty place sounds nothing. That's so whether they're played a frame at a time or all at once. A big place is never empty, and changing one place leaves the others alone (rim.stet).
- Changing a show's wheel doesn't alter what has been heard, and later crossings sound the new wheel until the next change. The timeline's list of drums has every drum that can sound in the show (rims.stet). That the show takes the workshop's wheel, that its playback and its file are given the same wheels, and that a visit leaves it just where it was, are only tested.
- A show never changes what's already on its tape. Reading the tape gives each crossing and note once, in order, never early and never held back, however the frames fall. A show isn't over until 400 ms after the last of them (show.stet, playhead.stet).
- Each millisecond of Listen gives just the places that crossed the top, in order, and the click if it's on a beat. Pressing Reverse doesn't make the wheel jump (rehearsal.stet). How fast and which way the wheel turns are only tested.

**The judging** (in site/src/rules)

- Every mark is the one that the rules give its beat. A landing decides only the beats within half a beat of its flight, and any other beat is kept only if a big drum crossed the top within 90 ms of it. No beat is judged early, and until the judging ends, none is left waiting while the wheel is on the ground (timing.stet, show.stet).
- Until the judging ends, each landing is recorded once. It's on the beat just when the wheel's turn is within 90 ms of the beat, in the direction that it flew, and otherwise it's recorded with no points (cage.stet, timing.stet, show.stet). Where and how long the wheel flies is only tested.
- A fill's hits are counted by Standard's drums (fill.stet). Which hits belong to a fill, and how many of them are extra, are only tested. A show is never told what the wheel holds, so every wheel rides alike, but that isn't a claim.
- The wheel counts as on the one just when it's as far past place 1 as the band is past a bar line, give or take 90 ms (timing.stet). That the hint says so only in the pocket going forward is only tested.
- The band changes just when and how the rule says. Nobody leaves a drummer who kept the last eight beats, and nobody joins one who kept none. Nobody who's off stage starts a note, even in the last chord (band.stet, show.stet). That those on stage do play their parts is only tested.
- The judging ends just when the wheel is on the ground and has either reached the flag or had four minutes. The points don't change after that. The count of seconds to the curfew is right, and runs just from 3:30 until the judging ends (show.stet, coach.stet). Adding up the points, paying only for new ground and getting to the end of a show are only tested.
- A kept beat counts toward the stars at most once, and only if the wheel was on new ground from half a beat before it to half a beat after. Every lost beat counts, and the stars follow from that share (show.stet, review.stet). That each kept beat on new ground does count is only tested.
- Recording a result never lowers the best points or stars on any course, and raises them only to that result's own, on its own course. A result with no stars, as after a curfew, is never recorded (bests.stet). That the result is the player's own, that it's recorded at the flag, and that the browser keeps it, are only tested.

**The sound and the page** (in site/src). The claims in speaker.stet and game.stet rest on Stet's experimental model of a page.

- Each sound that's scheduled gets one start time, no earlier than the sound card's clock, which is read after the sound has been synthesized. The sounds stay in order, up to a seek, a pause of the playback, a loss of the sound or a visit to the workshop. Their gaps are exact, unless there's been a pause, a sound would be late, or the sound trails the picture by over 160 ms, or by a second in a playback (audio/sync.stet, audio/speaker.stet). This is proved of how the times are worked out. That the speaker keeps to them from frame to frame, starts them soon, keeps the waiting sounds through a pause, and schedules nothing on a card that isn't running, is only tested.
- Seeking or beginning a show always tells the speaker to cut off the old sound (game.stet). Cutting off leaves no sound waiting, apart from those that a paused show has set aside while the workshop is open (audio/speaker.stet). That the speaker does as it's told, and that what's already on the card falls silent, are only tested.
- A workshop that knows it was opened in a show always returns to the pause (game.stet). That it does know, when it's opened from the pause menu, is only tested. So is staying paused until you carry on.

## What's only tested

Pausing when the sound is taken away, the physics, the courses, the tunes, the hints, the workshop with its Undo and its saving, the camera, the synthesizer, the WAV file and the rest of what the page shows and does.

- **A plain referee** works out the landings, beats, band, points and share on the beat of generated shows over again, and has to agree (site/src/rules/referee.tests).
- **The page tests** play whole shows in Chromium and listen through a fake speaker. They check that the playback and the saved file match what was heard, that the drum last heard is the one drawn at the top, and that no flame or loop is drawn behind the band. They also press all over a paused show, compare the controls with the pads' places in seventeen windows, go through every screen with storage full, and tap and drag the timeline. Blocked storage has been tried only by hand.
- **Three scripts** in site/test record what the built page plays through Chromium's Web Audio, on clocks that they control. A show and its playback have to match the saved song, sample for sample. They also try stalls, seeking, pausing, muting, slow synthesis, a window with no size, and a sound card that's slow to start, or that's taken away at many places and for different times. They listen to the workshop, check that a visit to it loses none of a show's sounds, and read the gauge's color and the chosen drum's outline too.
- **A fourth script** saves a song on a network that's offline, silent, halting or too slow.

Those recordings bypass the limiter and the stereo. One more goes through both, and has to be close to the song in each ear, without clipping. Another checks that sixteen crashes don't clip. No test uses a real sound card, and the sounds have been checked for pitch and level, and not by ear.

## The code

| In site/src | |
|-|-|
| rules/ | The game as plain values and functions. Start with show.stet. |
| audio/ | The synthesizer, the speaker and the WAV file. |
| picture/ | What's drawn on the canvas. |
| game.stet | The page's state and clock. The files beside it are its views and controls. |
| workshop.stet | The workshop's screen. my_wheel.stet saves the wheel, and workbench.stet runs Listen. |

The page uses Stet's look, icons, dialog, menus, shortcuts, tooltips and undo. A dialog shuts out the rest of the page, so the pause menu draws Mute itself, and the workshop isn't one. Each of its places is a Menu, since a Select takes the M key. It leaves out toasts, since its headlines follow the show's clock and have to stop when that's paused. It also leaves out tabs, since the courses are a choice with no panels to switch between.
