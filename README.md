# The Rolling Drum Cage

This is a rhythm game that runs in a web page. You roll a drummer in a wheel across a stadium stage. Each of the wheel's drums sounds as it passes the top, so your speed is the tempo, and rolling backward plays the pattern in reverse. If you stay on the beat over ramps, loops and jumps, a band joins you one by one. At the finish your show plays back as a song, which you can save as a WAV file. You can also build your own wheel, to make the beat your own. Every sound is synthesized in the page.

## Running it

The page is written in Stet, whose pages are experimental, and it has been tried only in Chromium. Run these commands at the top of the project. They need Node 22.15 or later, the tests need Chromium, and the scripts need Python 3.10 or later.

    stet run --watch       # serves the page at http://127.0.0.1:8080
    stet test              # runs the tests, which takes over ten minutes
    stet test --scripts    # also checks the built page, and records its sound
    stet prove             # proves the claims
    stet release           # writes the site to site/dist

## Your first show

The page opens in the *lobby*, where you choose one of three courses. Soundcheck is the easiest, and is chosen already. Turn your sound on.

### Watch one first

Press "Watch the roadie". The *roadie* is a stand-in who drives for you, with the same controls as yours. The roadie brings in the whole band, lands both jumps, and finishes at the checkered *flag* that marks the end of each course. After 1:15 the show plays back, under a *timeline* that draws its 275 hits. On the Standard wheel, which is the one that you begin with, it always gives these results:

    The roadie's song · Soundcheck
    Legendary       ★★★
    Points          7,900
    On the beat     100%
    Biggest band    6 of 6
    Fills landed    2 of 2

"Save song" then gives you drum-cage-soundcheck.wav.

### Take your turn

1. Press "Your turn", or "Start the show" in the lobby.
2. Lean with ← and →, with A and D, or with the two *pads* at the foot of the screen. Hold → for about a second to get rolling, and then let go.
3. Watch the *gauge*, which is the bar that rides above the wheel, with a hint over it. Its dot shows how far you are from the band's beat. The green part in the middle is the *pocket*, and while the dot is in it you're on the beat.
4. Near the band's tempo the wheel settles into the pocket by itself, which is enough on the flat. Lean into a climb, and lean back on the way down. Taps work better than holding.
5. In a jump, hold a lean to spin the wheel. The extra hits are a *fill*. Let go in time to land on the beat.
6. Reach the flag within four minutes to earn your stars.

Esc pauses, and M mutes. "Build your wheel", in the lobby or the pause menu, opens the *workshop*, where you choose the drums.

## The rules

### The wheel

The wheel has sixteen evenly spaced places, numbered as they reach the top going forward, and place 1 is marked. Each is empty or holds one of twelve drums, and drums may repeat. Places 1, 5, 9 and 13 are big, and can't be empty. Standard has kick, hat, snare, ride, bass drum, tom, clap and open hat in the odd places.

On any wheel, in a show or in the workshop, each drum sounds exactly once each time it crosses the top, in either direction, in the order that the rotation dictates. An empty place never sounds. A drum that's changed is heard when its place next crosses the top.

Every wheel rides alike. The same leans give the same ride, band, points and stars on every wheel, and the show ends at the same moment. One wheel serves every course, and the roadie too. A show begins with the saved wheel, and with place 16 just past the top. "Start over" and "Roll again" begin a new show.

### Keeping time

Only the drums in the four big places are judged, whatever they are. They belong on the band's beats, and any of them will do on any beat. A beat is *kept* if just one big drum sounds within half a beat of it, and that one is within 90 ms. The first two bars aren't judged.

On the ground, the pocket turns gray at under half or over one and a half times the band's tempo, in either direction. When the wheel is in the pocket going forward, and lined up so that place 1 falls on the first beat of the band's bar, the hint says "On the one". That earns nothing.

A jump can be taken from either side, and always lasts the same time. The beats in the air are all kept if the wheel lands with its turn within 90 ms of the beat. Otherwise they're all lost, with the fill and some speed. A beat counts as in the air if the flight comes within half a beat of it.

At each bar line, the band looks at the last eight beats, on any ground. If seven or more were kept, a member joins, and if four or fewer were, the latest to join leaves. The bassist never leaves. Nobody joins or leaves after the finish, or while the wheel is in the air: the band waits for the first bar line after the landing.

### Points, stars and the curfew

A kept beat earns 10 points for each member of the band, and so does each extra hit of a fill that lands. A fill's hits are counted as they would be on Standard. Ground that you've already covered earns nothing, so a beat pays only if the wheel was on new ground from half a beat before it until it was judged.

Finishing earns a star, being 85% on the beat earns two, and 95% earns three. A kept beat that earns no points, because of ground already covered, is left out of both sides of that share. A lost beat always counts, and with no beats to count it's 0%.

The *curfew* ends a show that hasn't finished in four minutes. Such a show has no stars, and isn't saved as a best. From 3:30 until the judging ends, the page shows the seconds left, rounded up. A wheel that's in the air at 4:00 is judged until it lands, and the count stays at 0.

### Pausing

A show pauses, whoever is driving, when you press Esc or Pause, when its window is hidden or loses the focus, or when sound that was running stops, as in a phone call. In that last case its menu says "The sound was interrupted", but a show that's paused already keeps its plain menu. The lobby never pauses. Muting never causes a pause, though a muted show still pauses if the system stops its sound.

Only the menu's own buttons or a fresh Esc end a pause, and holding Esc or Enter down doesn't. A tap or a click anywhere else does nothing, except that Mute works, by its button or by M, and leaves the show paused.

From any pause, the workshop opens on the saved wheel, and leaving it returns to the pause menu as it was. The show then takes whichever wheel the workshop showed. Apart from that, another tab can't change a show that's under way. A visit, however long, never changes the ride, the band, the points or the stars, and loses and repeats none of the show's sounds.

A playback also pauses when its sound stops, or when the page is hidden. Pausing a playback lets the sounds that have started ring out, and keeps the rest until you play again.

After a loss of the sound, a show or a playback stays paused until you go on, even if the sound comes back. Going on with the sound back loses and repeats no hit. If you go on in silence, it doesn't pause again until the sound has run and stopped again.

### The playback and the results

The playback has the same hits at the same times, with the same band, even if frames take up to 250 ms. If the wheel was changed, the playback and the saved file have each drum as it was heard, and the picture changes wheels where the show did.

The timeline has a named lane for each different drum on the wheel, in the order of their first places. The drums that later wheels brought come after those, and a wheel that was replaced before the show moved on adds none. It counts the hits that really sounded. A tap, a click or a drag goes to the moment that's drawn under it, and the arrow keys move by whole seconds. Seeking cuts off the sound from the old place.

One press of "Save song" gives one file, which is the same with or without a network. It's mixed in a worker, whose script is fetched at the press. If that hasn't come in three seconds, the page mixes the song itself, and stands still meanwhile. "Roll again", "Courses" and a reload drop a song that hasn't been saved, without asking.

### The workshop

A place's list outlines and ticks the drum that's in it. Putting a drum in a place sounds it once, unless Listen is on. The ready-made wheels are Standard, Rock, Disco and Reggaeton. Done or Esc leaves the workshop.

Undo takes back one change at a time, as far as the workshop's opening, and choosing a ready-made wheel is one change. Choosing what's already there isn't a change. If another tab changes the wheel, Undo starts afresh from there, so that it can't erase that tab's work.

Listen turns the wheel on the spot, forward from place 1, at the chosen course's tempo, with the click and no band. Reverse changes its direction where it stands, and the click goes on as it was. Leaving, hiding the page or losing the sound turns Listen off, and it stays off.

### What the browser remembers

The browser remembers the muting, each change to the wheel at once, and your best on each course from the moment that you pass the flag. A saved wheel that's unreadable, or breaks the rules above, gives Standard and leaves the bests alone.

If nothing can be saved, because storage is full or blocked, the wheel, the muting and the best all last until a reload. The workshop says that the wheel can't be saved. If your best couldn't be saved, the results of a show that you finished say so. Mute works and says nothing, and no message covers a control.

### Slow sound cards and slow frames

Starting, carrying on, playing the song and the workshop's sounds each wait up to two seconds for the sound card, and then go on in silence.

No frame counts for more than 250 ms. If a frame of a live show takes more than about 40 ms, the sound can slip by that much. No sound is lost or changes places, and the playback keeps the times at which the drums crossed the top. Once the sound trails the picture by over 160 ms, it catches up by shortening gaps, by at most half.

### The screen

The smallest windows that have to work are 360 by 680 and 740 by 360.

On the flat, the picture shows at least four beats of the stage ahead of the wheel's hub. However high the wheel goes, the picture pulls back to keep the stage's floor above the band's heads. It also pulls back as far as it takes to keep the gauge clear of the figures and the course's map, which are along the top.

The results put no button where a lean pad was, or within a finger's reach of it, so steering can't drop the song. In a small window their buttons are above the figures.

## What's proved

`stet prove` shows that these hold for every input, in any call that returns. A show is recorded on a *tape*, which has each place that crossed the top and each of the band's notes. A *mark* says whether a beat was kept.

The proofs cover the rules one at a time. That the page calls the right rule at the right moment, and shows or plays its answer, is only tested. So are the length of a bar and where the flag stands. Each point names any gap of its own.

### The drums and the playback

These claims are in site/src/rules.

- The tape has exactly the places that crossed the top, in the rotation's order, each at the time of its 5 ms step. Rolling back over the same places gives them in reverse. On the ground, the wheel turns just as far as it travels (rotation.stet, tape.stet, show.stet).
- On any wheel, each crossing sounds the drum in its place once, at its time and in its order, and an empty place sounds nothing. That's so whether they're played a frame at a time or all at once. A big place is never empty, and changing one place leaves the others alone (rim.stet).
- Changing a show's wheel doesn't alter what has been heard, and later crossings sound the new wheel until the next change. The timeline's list of drums has every drum that can sound in the show (rims.stet). That the show takes the workshop's wheel, that its playback and its file are given the same wheels, and that a visit leaves it just where it was, are only tested.
- A show never changes what's already on its tape. Reading the tape gives each crossing and note once, in order, never early and never held back, however the frames fall. A show isn't over until 400 ms after the last of them (show.stet, playhead.stet).
- Each millisecond of Listen gives just the places that crossed the top, in order, and the click if it's on a beat. Pressing Reverse doesn't make the wheel jump (rehearsal.stet). How fast and which way the wheel turns are only tested.

### The judging

These claims are in site/src/rules too.

- Every mark is the one that the rules give its beat. A landing decides only the beats within half a beat of its flight, and any other beat is kept only if a big drum crossed the top within 90 ms of it. No beat is judged early, and until the judging ends, none is left waiting while the wheel is on the ground (timing.stet, show.stet).
- Until the judging ends, each landing is recorded once. It's on the beat just when the wheel's turn is within 90 ms of the beat, in the direction that it flew, and otherwise it's recorded with no points (cage.stet, timing.stet, show.stet). Where and how long the wheel flies is only tested.
- A fill's hits are counted by Standard's drums (fill.stet). Which hits belong to a fill, and how many of them are extra, are only tested. A show is never told what the wheel holds, so every wheel rides alike, but that isn't a claim.
- The wheel counts as on the one just when it's as far past place 1 as the band is past a bar line, give or take 90 ms (timing.stet). That the hint says so only in the pocket going forward is only tested.
- The band changes just when and how the rule says. Nobody leaves a drummer who kept the last eight beats, and nobody joins one who kept none. Nobody who's off stage starts a note, even in the last chord (band.stet, show.stet). That those on stage do play their parts is only tested.
- The judging ends just when the wheel is on the ground and has either reached the flag or had four minutes. The points don't change after that. The count of seconds to the curfew is right, and runs just from 3:30 until the judging ends (show.stet, coach.stet). Adding up the points, paying only for new ground and getting to the end of a show are only tested.
- A kept beat counts toward the stars at most once, and only if the wheel was on new ground from half a beat before it to half a beat after. Every lost beat counts, and the stars follow from that share (show.stet, review.stet). That each kept beat on new ground does count is only tested.
- Recording a result never lowers the best points or stars on any course, and raises them only to that result's own, on its own course. A result with no stars, as after a curfew, is never recorded (bests.stet). That the result is the player's own, that it's recorded at the flag, and that the browser keeps it, are only tested.

### The sound and the page

These claims are in site/src. All but those in sync.stet rest on Stet's experimental model of a page.

- Each sound that's scheduled gets one start time, no earlier than the sound card's clock, which is read after the sound has been synthesized. The sounds stay in order, up to a seek, a pause of the playback, a loss of the sound or a visit to the workshop. Their gaps are exact, unless there's been a pause, a sound would be late, or the sound trails the picture by over 160 ms, or by a second in a playback (audio/sync.stet, audio/speaker.stet). This is proved of how the times are worked out. That the speaker keeps to them from frame to frame, starts them soon, keeps the waiting sounds through a pause, and schedules nothing on a card that isn't running, is only tested.
- Seeking or beginning a show always tells the speaker to cut off the old sound (playback.stet, ride.stet). Cutting off leaves no sound waiting, apart from those that a paused show has set aside while the workshop is open (audio/speaker.stet). That the speaker does as it's told, and that what's already on the card falls silent, are only tested.
- A workshop that knows it was opened in a show always returns to the pause, with the same cause (game.stet). That it does know, when it's opened from the pause menu, is only tested. So is staying paused until you carry on.

## What's only tested

Everything else is only tested. That includes pausing when the sound is taken away, the physics, the courses, the tunes, the hints, the workshop with its Undo and its saving, the camera, the synthesizer, the WAV file and the rest of what the page shows and does.

**A plain referee** works out the landings, beats, band, points and share on the beat of generated shows over again, and has to agree (site/src/rules/referee.tests). It and the claims' spec functions are kept apart from the code that they check, so that one slip can't change both.

**The page tests** in site/src play whole shows in Chromium, and listen through a fake speaker. They check that the playback and the saved file match what was heard, that the drum last heard is the one drawn at the top, and that no flame or loop is drawn behind the band. They also press all over a paused show, compare the controls with the pads' places in seventeen windows, go through every screen with storage full, and tap and drag the timeline.

**The scripts** in site/test check what a page test can't reach. They run the built page in Chromium, on clocks that they control, and record what it plays through Web Audio.

| Script | What it checks |
|-|-|
| show.js | A show and its playback match the saved song, sample for sample. Stalls and slow synthesis lose no sound. |
| playback.js | Pausing, seeking and muting a playback give just the right sounds. |
| workshop.js | Listen and the drums' samples sound on time. |
| changing-wheels.js | A visit to the workshop loses none of a show's sounds. |
| lost-sound.js | A sound card can be slow to start, or be taken away at many places and for different times. |
| stalled-network.js | A song is saved on a network that's offline, silent, halting or too slow. |
| blocked-storage.js | A whole show can be played with storage blocked, which the script imitates. |
| window.js | A show survives a window with no size, and pauses in one that loses the focus. |
| styles.js | The pocket has the right color, and the chosen drum is outlined. |

The recordings bypass the limiter and the stereo, except for two in show.js. One has to be close to the song in each ear, without clipping, and the other checks that sixteen crashes don't clip. No test uses a real sound card, and the sounds have been checked for pitch and level, and not by ear.

## The code

| In site/src | What's there |
|-|-|
| rules/ | It has the game as plain values and functions. Start with show.stet. |
| audio/ | It has the synthesizer, the speaker and the WAV file. |
| picture/ | It draws on the canvas. |
| game.stet | It says which phase the page is in, and app.stet draws a screen for each. |
| ride.stet, playback.stet | They run the show that's on the stage, and then its playback. |
| keys.stet, frames.stet | They say what a key does, and how much time a frame counts for. |
| workshop.stet | It's the workshop's screen. my_wheel.stet saves the wheel, and workbench.stet runs Listen. |

The other files there are parts of the screens. A page test is filed under its subject, as in pause.tests and timeline.tests. The subjects that span several files have curfew.tests, changing_wheels.tests and failed_saves.tests, and app.tests tries the page as a whole. What the page tests share is in helpers.tests, and what the scripts share is in site/test/harness.

The code has its own names for some things that a player knows:

| A player says | The code says |
|-|-|
| the wheel that you build and save | A `Rim` is which drum is in each place, and `Rims` are all the wheels that one show has had. |
| the wheel that rolls and jumps | A `Cage` is how it moves, a `Pose` is how it looks, and picture/rig.stet draws it. |
| places 1 to 16 | They're the `Slot`s 0 to 15, and rules/rotation.stet says which ones cross the top. |
| a lean | It's a `Push`. |
| Listen | It's a `Rehearsal`, which workbench.stet runs. |
| a best | It's a `Best`, which trophies.stet saves. |
| The Big Encore | It's the course `encore`. Saved bests and songs go by a course's name, so don't change one. |

The page uses Stet's look, icons, dialog, menus, shortcuts, tooltips and undo. A dialog shuts out the rest of the page, so the pause menu draws Mute itself, and the workshop isn't one. Each of its places is a Menu, since a Select takes the M key. It leaves out toasts, since its headlines follow the show's clock and have to stop when that's paused. It also leaves out tabs, since the courses are a choice with no panels to switch between.
