# Reviews

## 2027-01-09, of 2122c42

One bug was found.

### The bug: a tap on a lean pad, or on Mute, ends a pause

**Input.** At 360 by 680, by touch, start Soundcheck and steer by tapping "Lean forward" twice a second, as README.md advises. Take the sound away, as a phone call does, by suspending the page's AudioContext and not letting it resume for six seconds. The show pauses. Make the next tap on the pad, a tenth of a second later, and never press "Carry on".

**The right answer.** The show stays paused, under "The sound was interrupted". README.md says that it "stays paused until you go on", and the ticket that "the show stays paused until I carry on". That tap was meant as a lean, and came too soon for the player to have read the menu.

**What it did.** The tap closed the menu. Two seconds later the wheel rolled on in silence, and it didn't pause again. The show sounded 463 sounds, and its playback had 495. Without that tap, and with "Carry on" pressed once the sound was back, both had 486. The first tap ended the pause in all eight other tries too, at both phone sizes and two rates of tapping. So a player who steers by taps gets next to no pause for lost sound.

**The same, in any pause.** Mute still shows in the corner. Pressing it doesn't mute, and the show carries on aloud. The roadie's "Your turn" likewise carries on with the roadie driving. A test in pause.tests expects a click outside the menu to carry on, but README.md doesn't say so, and that test doesn't press a control.

### For the owner to decide

Each of these was seen, and could be meant.

- **Should a stray tap be able to drop the song?** The pads stay up through the applause. At 360 by 680, the results then put "Courses" where "Lean forward" was. Tapping that pad every 0.6 s to the end of Soundcheck reached the lobby 0.7 s after the results came, with the song unsaved. README.md says that Courses doesn't ask.
- **Should a lean that's pressed during a pause count?** Pause, hold →, and carry on with Enter. The drummer stays upright until → is pressed again, so a player can't get ready to go on up a climb.
- **Should M work in the pause menu?** It does nothing there. With the bug above, the only way to mute before carrying on is through the workshop.
- **Should Esc pause while a tooltip shows?** With the pointer resting on Pause, whose tooltip says "Pause Esc", the first Esc only closes the tooltip, and the show rolls on.
- **Should the changed wheel be in view after Done?** At 360 by 680 the pause menu hides all of it, and at 740 by 360 about half.

### What else was tried, with nothing wrong

All of it was on the built page in Chromium. No real phone or sound card was used, and nothing was judged by ear.

- Twenty-four random shows, on all three courses, with over 700 visits to the workshop among stalls, lost sound and a hidden page. Each playback had the show's sounds in the same order, no visit moved the wheel, and the roadie always earned the usual points and 100%.
- Six shows that rolled to and fro, two of them to the curfew. Every drum came in the rotation's order, the band changed by one member at a time, and a curfew left no best. A four-minute song saved in under 4 s.
- The ticket's cases 1 and 2 to the millisecond, and case 7 with bests on every course. The timeline with all twelve drums, in five windows.
- Real keys, clicks and touches: held Esc and Enter, double taps on "Build your wheel" and Done, and a pad that's let go during a pause.
- Two tabs building at once, and storage that's full or cleared. 180 visits in a row didn't slow the page.
