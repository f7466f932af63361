# Reviews

## 2027-01-09, of 2122c42

One bug was found.

### The bug: a tap on a lean pad, or on Mute, ends a pause

**Input.** At 360 by 680, by touch, start Soundcheck and steer by tapping "Lean forward" twice a second, as README.md advises. Take the sound away, as a phone call does, by suspending the page's AudioContext and not letting it resume for six seconds. The show pauses. Make the next tap on the pad, a tenth of a second later, and never press "Carry on".

**The right answer.** The show stays paused, under "The sound was interrupted". README.md says that it "stays paused until you go on", and the ticket that "the show stays paused until I carry on". That tap was meant as a lean, and came too soon for the player to have read the menu.

**What it did.** The tap closed the menu. Two seconds later the wheel rolled on in silence, and it didn't pause again. The show sounded 463 sounds, and its playback had 495. Without that tap, and with "Carry on" pressed once the sound was back, both had 486. The first tap ended the pause in all eight other tries too, at both phone sizes and two rates of tapping. So a player who steers by taps gets next to no pause for lost sound.

**The same, in any pause.** Mute still shows in the corner. Pressing it doesn't mute, and the show carries on aloud. The roadie's "Your turn" likewise carries on with the roadie driving. A test in pause.tests expects a click outside the menu to carry on, but README.md doesn't say so, and that test doesn't press a control.

### For the owner to decide

Each of these was seen, and could be meant.

- **Should a stray tap be able to drop the song?** The pads stay up through the applause. At 360 by 680, the results then put "Courses" where "Lean forward" was. Tapping that pad every 0.6 s to the end of Soundcheck reached the lobby 0.7 s after the results came, with the song unsaved. README.md says that Courses doesn't ask.
- **Should a lean that's pressed during a pause count?** Pause, hold →, and carry on with Enter. The drummer stays upright until → is pressed again, so a player can't get ready to go on up a climb.
- **Should M work in the pause menu?** It does nothing there. With the bug above, the only way to mute before carrying on is through the workshop.
- **Should Esc pause while a tooltip shows?** With the pointer resting on Pause, whose tooltip says "Pause Esc", the first Esc only closes the tooltip, and the show rolls on.
- **Should the changed wheel be in view after Done?** At 360 by 680 the pause menu hides all of it, and at 740 by 360 about half.

### What else was tried, with nothing wrong

All of it was on the built page in Chromium. No real phone or sound card was used, and nothing was judged by ear.

- Twenty-four random shows, on all three courses, with over 700 visits to the workshop among stalls, lost sound and a hidden page. Each playback had the show's sounds in the same order, no visit moved the wheel, and the roadie always earned the usual points and 100%.
- Six shows that rolled to and fro, two of them to the curfew. Every drum came in the rotation's order, the band changed by one member at a time, and a curfew left no best. A four-minute song saved in under 4 s.
- The ticket's cases 1 and 2 to the millisecond, and case 7 with bests on every course. The timeline with all twelve drums, in five windows.
- Real keys, clicks and touches: held Esc and Enter, double taps on "Build your wheel" and Done, and a pad that's let go during a pause.
- Two tabs building at once, and storage that's full or cleared. 180 visits in a row didn't slow the page.

## 2027-01-09, of 85de73f

This looked where the review above didn't: the playback's controls, saving the song, windows of other sizes, slow devices and odd input. One small bug was found. The code hasn't changed since the review above, so its bug is still open, and is the worse of the two.

### The bug: if nothing can be saved, a notice covers the lean pads while the show rolls

**Input.** At 360 by 680, by touch, with the browser's storage full. Start Soundcheck, tap Mute, and then hold "Lean forward" for four seconds.

**The right answer.** The drummer leans, and the tempo reaches 220, as it does when storage has room. README.md says that this window has to work, and the pads are a phone's only way to steer. The workshop already takes care that a failed save covers none of its buttons.

**What it did.** "Your changes couldn't be saved on this device" covered four fifths of each pad. The show didn't pause, and the tempo stayed at 0. The notice was still there a minute later. A tap on its "Dismiss" gives the pads back.

**The same, on other screens.** The notice comes again at the flag. It then covers "Roll again", "Save song" and "Courses", at 740 by 360 too. If it's left up, it covers Undo in the workshop at both sizes, and Done at 360 by 680. Storage that's blocked does the same as storage that's full.

### For the owner to decide

Each of these was seen, and could be meant.

- **Should Pause and Mute work while a finger is on a pad?** A tap with a second finger does nothing, and the show rolls on. The pad has to be let go first.
- **Should a held Esc close a place's list and the workshop too?** Its first repeat leaves the workshop, and with that the chance to undo. Put a crash in place 1, choose Rock, open a list and hold Esc: Undo can no longer bring back the wheel with the crash. A held M likewise turns Mute on and off at each repeat.
- **Should a tap on the timeline play from the spot that's tapped?** It does in the middle, but drifts toward the nearer end. At 360 by 680, a tap at 0:22 of a 3:43 song played from 0:14, and one at 3:21 from 3:29. In the roadie's Soundcheck it's up to 3 s out.
- **Should "Save song" give up on a stalled network?** It fetches a script when it's pressed. When that request got no answer, the button was still busy after 90 s, with no file and no message. A request that fails outright does no harm.
- **Should the lobby fit windows a little taller than the smallest?** With a best on each course, it fits 740 by 360 but scrolls at 740 by 540 and 1280 by 568. At 740 by 501, "Start the show" is mostly out of view.

### What else was tried, with nothing wrong

All of it was on the released page in Chromium, under its content security policy. No real phone or sound card was used, and nothing was judged by ear.

- Twelve random shows on all three courses, in windows from 1 by 1 to 5120 by 1440. Their playbacks had 96 seeks among thousands of pauses, mutes, hidden pages and losses of sound. Each seek gave just the rest of the song, in order.
- A show of sixteen hats to the curfew, on real clocks with Chromium's own AudioContext. It kept 60 frames a second. The first 98 s of its playback had the same sounds with the same gaps, though the song was saved meanwhile.
- A processor slowed 4 and 8 times. No sound was lost or swapped. At 8 times, where frames took up to 350 ms, some gaps differed, as README.md allows.
- Saving while offline, and with that script missing, cut short or replaced by a web page. Each gave the same file, byte for byte.
- The lobby, workshop, show and results in 318 windows, with all twelve drums. Apart from the lobby's scrolling, no button was hidden. In nine windows, on every course, the gauge kept clear of the figures, the map and the band.
- Bests that are unreadable, or that were changed without the tab hearing of it. The Back button, a minimized and frozen playback, the slider by keyboard, a light or high-contrast theme, and a browser with no Web Audio.
