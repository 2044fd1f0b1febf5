# Reviews

## 2027-01-09, at 7e937b1

I found three small bugs, all in the panel, and none in the counts, the marks, the lamp, the logbook or Wipe.

**What I tried.** In Chromium: a mouse, a finger and keys, in windows from 320 to 1100 wide; double clicks and held keys; keys behind the placard; dragging a bend off the stage; switching between runs of different lengths; starting over, and getting the ring back by Undo and by Use this ring; pictures before and after the logbook and a wipe; and 300 random steps. Without the page: 180 random visits of 700 frames, with extreme rings and knobs, Inject, Nudge and Wipe, checking the counts, the marks, the record and the sweep's deadline at each frame; and five rings at each pace, whose scores differ by a point at most. Pictures were only seen on a software GPU.

### Bugs, worst first

1. **The Focus knob's tip covers the Timing knob, and takes its drag.**
   - Input: in Three arms at 1100 by 680, rest the mouse on Focus for half a second. Move straight down to Timing's thumb, and drag it from x = 913 to 970. Or slide Focus, press "w", and make the same drag.
   - Right answer: Timing goes from 45% to 76%, as it does when no tip is showing.
   - What it did: "Scales every lens at once" hid Timing's thumb and most of its track, and stayed while the mouse was on it. Timing stayed at 45%. A second drag worked.
2. **On a narrow phone, the story and Next run off the screen.**
   - Input: open the page on a touch screen that's 320 or 360 wide.
   - Right answer: both fit the width, as the rest of the panel does. The story is all that tells a visitor what to do.
   - What it did: Next spans x = 312 to 373 at either width. At 360 its edge is cut off. At 320 only 8 pixels of it show, and the story's lines are cut short, as in "Watch the po". The panel has to be scrolled sideways.
3. **A held Page Up is several steps for Undo.**
   - Input: with Timing at 45% and in focus, hold Page Up through three repeats, to 85%. Press Undo.
   - Right answer: 45%. README.md says that a slide lasts "for one press of a key", and a held arrow key does.
   - What it did: 75%.

### For the owner to decide

- **Inject destroys a bunch that has gathered speed, and README.md doesn't say so.** In Three arms with Focus at 100%, Inject in lap 5 costs half the first bunch within three laps, and in lap 8, 12 or 20 all of it. The button's tip only says that it turns the magnets down.
- **A delivery of over 90% can go without its star.** In that ring, at Slow, press Inject once 2,246 of 2,400 are delivered. The run goes on, and 20 seconds later there's still no star. Start over then files it as "Stopped", and the 93% never counts. That follows the rule for stopped runs, but not "Solve six puzzles by delivering 90% of a bunch".
- **Three arms can be won without mending it.** Pause in its first rest, press Inject three times, and carry on. It scores 92% and gets the star, with the ring and knobs untouched.
- **On a phone, the score's toast hides the counts** just as the run ends. At 390 by 800 it covers the lower half of the numbers and of Wipe, though Wipe still takes a tap.
- **The lamp's known gap is as README.md says.** Three arms at Focus 50% is red and delivers 79%, and Rush hour is green and delivers 41%.
