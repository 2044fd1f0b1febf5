# Reviews

## 2027-01-09, at 7e937b1

I found three small bugs, all in the panel, and none in the counts, the marks, the lamp, the logbook or Wipe.

**What I tried.** In Chromium: a mouse, a finger and keys, in windows from 320 to 1100 wide; double clicks and held keys; keys behind the placard; dragging a bend off the stage; switching between runs of different lengths; starting over, and getting the ring back by Undo and by Use this ring; pictures before and after the logbook and a wipe; and 300 random steps. Without the page: 180 random visits of 700 frames, with extreme rings and knobs, Inject, Nudge and Wipe, checking the counts, the marks, the record and the sweep's deadline at each frame; and five rings at each pace, whose scores differ by a point at most. Pictures were only seen on a software GPU.

### Bugs, worst first

1. **The Focus knob's tip covers the Timing knob, and takes its drag.**
   - Input: in Three arms at 1100 by 680, rest the mouse on Focus for half a second. Move straight down to Timing's thumb, and drag it from x = 913 to 970. Or slide Focus, press "w", and make the same drag.
   - Right answer: Timing goes from 45% to 76%, as it does when no tip is showing.
   - What it did: "Scales every lens at once" hid Timing's thumb and most of its track, and stayed while the mouse was on it. Timing stayed at 45%. A second drag worked.
2. **On a narrow phone, the story and Next run off the screen.**
   - Input: open the page on a touch screen that's 320 or 360 wide.
   - Right answer: both fit the width, as the rest of the panel does. The story is all that tells a visitor what to do.
   - What it did: Next spans x = 312 to 373 at either width. At 360 its edge is cut off. At 320 only 8 pixels of it show, and the story's lines are cut short, as in "Watch the po". The panel has to be scrolled sideways.
3. **A held Page Up is several steps for Undo.**
   - Input: with Timing at 45% and in focus, hold Page Up through three repeats, to 85%. Press Undo.
   - Right answer: 45%. README.md says that a slide lasts "for one press of a key", and a held arrow key does.
   - What it did: 75%.

### For the owner to decide

- **Inject destroys a bunch that has gathered speed, and README.md doesn't say so.** In Three arms with Focus at 100%, Inject in lap 5 costs half the first bunch within three laps, and in lap 8, 12 or 20 all of it. The button's tip only says that it turns the magnets down.
- **A delivery of over 90% can go without its star.** In that ring, at Slow, press Inject once 2,246 of 2,400 are delivered. The run goes on, and 20 seconds later there's still no star. Start over then files it as "Stopped", and the 93% never counts. That follows the rule for stopped runs, but not "Solve six puzzles by delivering 90% of a bunch".
- **Three arms can be won without mending it.** Pause in its first rest, press Inject three times, and carry on. It scores 92% and gets the star, with the ring and knobs untouched.
- **On a phone, the score's toast hides the counts** just as the run ends. At 390 by 800 it covers the lower half of the numbers and of Wipe, though Wipe still takes a tap.
- **The lamp's known gap is as README.md says.** Three arms at Focus 50% is red and delivers 79%, and Rush hour is green and delivers 41%.

## 2027-01-09, again, at 997eee1

I found three more bugs, all in where things sit on the page, and none in the counts, the marks, the lamp, the logbook or Wipe. The code hasn't changed since the review above, so its bugs still stand.

**What I tried.** I looked where that review didn't. In Chromium, partly with the built site in real time: phones held sideways, split screens and a tablet; toasts over the stage; a finger that slips in a tap; Caps Lock, shifted digits, two mouse buttons at once, and keys after a button is disabled or with the list open; losing the GPU with the logbook open; a stage that shrinks to nothing and comes back; and 400 laps of Pinwheel, with its chart and its memory. Without the page: the lamp's words near the edge of stability, a press on every socket of every challenge, and 16 ways to follow Hairpins' story, which all win. Phones were only emulated, and pictures were only seen on a software GPU.

### Bugs, worst first

1. **On a small phone held sideways, the toast shows the wrong score, and can cover Pause.**
   - Input: on a touch screen at 667 by 375, let the first run of Three arms finish. Then try 640 by 360 and 568 by 320.
   - Right answer: the toast reads "55% delivered.", and is clear of the bottom buttons, which README.md says stay in view.
   - What it did: the toast began 26 pixels off the left edge, and read "5% delivered." A win at 99% read "9% delivered. You solved Three rms!" At 640 it read "% delivered." At 568 it read "vered.", and covered Pause and half of Slow, so a tap on Pause left the machine running.
2. **Refusals pile up over the ring, and take the taps that are meant for it.**
   - Input: in Hairpins at 1100 by 680, click three empty sockets that are next to a bend (5, 10 and 12), half a second apart. Then click socket 20, at x = 296, y = 548, and leave the mouse there.
   - Right answer: a bend goes into socket 20, as it does after no refusal, one or two. That's the move which the story asks for.
   - What it did: three copies of "Two bends need a socket between them." hid sockets 16 to 20, and the click placed nothing. With the mouse resting there, they were still up 20 seconds later, and a second click placed nothing either.
3. **In a small window that's wider than it's tall, the ring all but vanishes.**
   - Input: open the page at 412 by 360 or 360 by 320, as in a phone's split screen.
   - Right answer: a ring that can be seen and built on. README.md says that in a small window it's the panel which scrolls.
   - What it did: the stage was 36 pixels wide at the first size, and 0 at the second, where the panel also ran 16 pixels off the right edge.

### For the owner to decide

- **On a phone, a tap that slips by 4 pixels moves a bend.** At 390 by 800, touch the bottom bend of Three arms, slip upward and lift. Its Reach goes from 97% to 87% at 4 pixels, and to 68% at 12, though the browser counts both as taps. Undo takes it back, and the mended ring still scored 99% or more.
- **The logbook's slider doesn't line up with the chart when the run before was longer.** Run Pinwheel for 400 laps, start over, and open the logbook in lap 60. The thumb is at the far right, just under "lap 101", while lap 60 is marked in mid-chart. The "Run before" line there is a straight guess across that run's pooled laps, and nothing says so.
