# Keep the Beam Together

This is an exhibit for a science museum, in which visitors build a particle ring like a roller coaster. It shows how a small error can add up, lap after lap, and how the right magnets keep a beam together.

A bunch of 2,400 particles, which all repel each other, leaves the source and circles the ring. Bends turn it, lenses squeeze it, and a timed push gathers its stragglers and speeds it up. At full speed, whatever has survived goes to the target. A portrait in the middle of the ring shows the bunch's shape on each lap, and the walls glow wherever particles were lost.

The page has two halves. The *stage* shows the ring, and the *panel* has the counts and the controls. The panel's **?** button explains the instruments and lists the keys.

## Running it

The page is written in Stet. It needs a browser that has WebGPU, in a window that's at least 320 by 568, either way up. Run these commands in the project's top folder.

    stet run --watch    # serves the page at http://127.0.0.1:8080
    stet prove          # proves the claims
    stet test           # runs the tests, some of them in Chromium, in about ten minutes

### An example: solving Three arms

1. Run `stet run`, and open http://127.0.0.1:8080. The page starts on the first puzzle, Three arms, and the lamp says "Near a resonance".
2. Press Fast, which is the button with two arrows at the foot of the panel. The portrait grows three arms, and the walls begin to glow. After about ten seconds, a message says "55% delivered."
3. Drag the Focus knob, which is the slider just above Timing, from 109.0% down to 100.0%. The lamp now says "Stable".
4. Wait for a new bunch, which sets off three seconds after the ring is empty. When it reaches the target, a message says "100% delivered. You solved Three arms!" The puzzle gets a star in the list, and Next lights up.

## The rules

### Challenges and scores

There are six puzzles, and three more rings for free play. A *run* lasts from an injection into the empty ring until the ring is empty again, and the machine then rests before it starts another. A run's score is the percentage of a bunch that it delivered, and if several bunches share the ring, the best one counts. A score of 90% or more solves a puzzle.

Each challenge stays as you left it while you try another. Nothing is saved between visits.

### Building

You can build while the machine runs. Tap an empty socket to add a bend, a lens (a focus or a spread), a twist or a push. Drag a part to move it or to swap two, and drag a bend to pull the pipe into a new shape. The knobs set the focus and the push's timing, and in free play they also set the crowding and the magnets' flaws.

**The ring always closes.** A change is refused if it would leave ten sockets in a row without a bend, two bends touching, or a part on the station.

**A tap on the stage never moves a part.** A finger that stays within 12 pixels of where it landed has only tapped, and selects or places. Once it has gone farther it's dragging, even if it comes back. A mouse or a pen drags as soon as it has moved 30 cm across the floor, and no finger drags sooner than that.

**Undo takes back the last 200 steps in each challenge,** and Redo puts them back. A step is a change to the ring, a slide of any slider, starting over, or Use this ring, which is no step if nothing differs. A slide lasts from taking hold to letting go, or for one press of a key, however long an arrow key is held.

### The beam

You can tap the portrait to nudge the bunch, inject another bunch, or change the pace. Carrying on after a pause goes back to the pace that was last running, and so does starting over or choosing a ring.

**Circulating, delivered and lost particles always total the number injected,** both in the panel and at every lap of a recorded run. A particle in the feed pipe counts as circulating. Starting over, or choosing another ring, begins a new count on clean walls.

**Each loss is marked where the particle first hit the wall.** Places are measured along and across the pipe, so when a bend is dragged, the particles and the marks move with the pipe.

**The exit opens when the machine reaches full speed,** and a particle that reaches it then is delivered, whatever its own speed. For example, Hairpins with the Timing knob at 100% delivers 3%, some of it at 1.8× while the panel says 2.5×.

**A bunch that's wider than the pipe starts squeezed just inside the wall,** and the particles that are heading inward fly on. That happens when particles weave close to a whole number of times a lap. Three arms with the Focus knob at 88.5% starts 1,581 there, and loses about half that many at the station.

**The last strays are swept out.** When 24 particles or fewer have been circulating for three whole laps of the machine, it steers them into the nearer wall, and the ring is empty within one more lap, whatever the magnets are. They're counted and marked like any other loss. So a ring that's down to 24 always gets a new bunch by itself, unless it's paused, while a run with more goes on for as long as it likes, as Pinwheel's does.

No sweep begins once the machine is at full speed. One that has begun carries on, though a particle that reaches the open exit first is delivered. Inject calls off a sweep that's due or under way, and the three laps are counted afresh.

### The stability lamp

**The lamp is worked out from the magnets that are shown, in their actual order.** It's about a lone particle near the middle of the pipe, so it goes by the lenses and the distances between them. It doesn't see crowding, twists or flaws.

So a green ring can still lose its bunch, and one that's only just red can deliver most of it. Three arms with the Focus knob at 50% is red, and delivers about 79%. That's mostly the work of the crowding and the flaws, without which it delivers under 20%.

### Wiping

The Wipe button, or the key "w", takes every glow off the walls and begins the panel's count again. Delivered and Lost go to 0, and Injected goes to the number circulating, so that the counts still add up. Later losses glow and are counted as usual. The sparks that losses throw from the wall go too, since in a pause they would hang there, but the burst at the target and its lit rim stay. Wipe works at once, at any pace, and a paused machine stays paused.

**Wiping changes nothing that any particle does, no score, and nothing in the logbook.** The beam, the lap, the speed, the portrait, the ring, the knobs and the selected part are left alone, and a rest or a sweep ends when it would have. A run is still scored on its whole bunch, so it can score 55% though the panel has lost none. A wipe begins no run or lap, and flags none. It isn't a step for Undo and doesn't use up Redo, and neither of them brings the glows back.

### The logbook

The Logbook button, or the key "l", charts a run and lets you rewind it.

**A run's laps are numbered from 1,** as the panel numbers them, and the time in the feed pipe belongs to the lap that follows. An Inject in mid-run begins the next lap, unless it's refused, and the logbook's numbers carry on, though the panel's go back. Starting over or choosing a ring files the run as "Stopped", with no score and with its survivors still circulating. One that's stopped in its first lap is dropped.

**Each challenge has its own logbook.** It holds the run under way, the previous five, and the best-scoring one, which is the latest of equals. A stopped run is one of the previous five, but is never the best. A run keeps its last 100 laps. Earlier ones are pooled in one entry, which has all their marks and flags, and otherwise shows the end of the last of them. Each loss is in exactly one entry.

**The chart opens on the newest run's last lap,** even an unfinished one. It has a bar for each lap's losses and a line for the number circulating, with the previous kept run's line faintly behind. The pool's bar is hollow, and shows the average of its laps. The worst lap is the single one that lost most, or the earliest of equals, and it's remembered even once it's been pooled.

**A lap is flagged** if the ring or a knob changed, the bunch was nudged, another was injected, or a sweep began. A nudge is flagged even if the bunch is still in the feed pipe, but a change or a nudge during a rest flags no lap.

**The slider rewinds to the end of any lap.** The page then shows that lap's portrait, which is thinned, its ring, knobs, speed and lamp, and the counts for that run alone. The walls glow with that run's losses so far, and the lap's own stand out. The live bunch isn't drawn. Use this ring puts back that lap's ring and knobs, and the live beam carries on through them.

**Looking changes nothing.** Opening the logbook pauses the machine, lets go of a part or a knob that's being held, and hides any message. While it's open, nothing can be built, undone, nudged, injected, wiped or set running. It has no Wipe button, since the counts there are one run's own. Closing it goes back to the pace, or the pause, that it interrupted. Starting over, choosing a ring and Use this ring each close it too.

### Reading the page

These rules hold in any window that the page is made for, with a mouse or a touch screen.

**The panel fits the width,** in every challenge and with the logbook open or closed, so it never scrolls sideways. A name that's too long for its list ends in "…" until the list is opened.

**The bottom buttons stay in view.** They're the pace buttons, Nudge, Inject and Logbook, and in a small window the rest of the panel scrolls above them. Wipe is beside the counts, so it's in view whenever they are. At 1100 by 680, neither Wipe nor the logbook needs any scrolling. On a phone, the logbook's slider stays in view under the ring.

**Every message can be read whole.** A score, or the reason for a refusal, lies at the top of the panel, over the title or whatever has been scrolled there. It hides no socket and none of the bottom buttons. One shows at a time, the newest, for five seconds or until its × is pressed. A press anywhere else on it goes to whatever is underneath.

**No tip hides a knob, or takes a press.** A knob's tip, or a bottom button's, lies at the edge of the stage. It's level with its control if the panel is beside the stage, and at the foot of the stage if the panel is underneath.

## What's proved, and what's only tested

A proof covers every input, and a test covers only those that it tries. The proofs are about the machine and its record. None of them says that the page never crashes or hangs, or that a run ends.

**The counts.** It's proved that the counts add up, and that no particle is delivered before the machine reaches full speed. It's only tested that the survivors are delivered then, and that a bunch's score counts just its own particles.

**The losses.** A particle's path is a chain of short, straight flights. These things are proved:
- A flight reports a hit exactly when it touches a wall, and gives the first place where it does.
- Each flight starts where the one before it ended. Injecting, nudging, repelling and rebuilding leave each particle at its place in the pipe.
- A particle is lost exactly when one of its flights hits. It flies no farther, and it's that particle which leaves the ring. Every other one stays as its own flight left it, unless it's delivered.
- Each loss adds one mark to the patch of wall that holds its hit. The marks total the losses, and neither running the machine nor rebuilding it takes one away.
- Turning marks into glows gives one at the middle of each marked patch, and no others.

Which way and how far each flight goes is only tested. That includes all that the magnets do to a particle, that the particles repel without pushing the bunch as a whole, and that the push gathers stragglers. It's also only tested that the glows are made from the beam's own marks.

**The sweep.** These things are proved:
- No sweep is ever due or under way in a ring that holds more than 24 particles.
- A sweep falls due three laps after the ring is down to 24 or fewer. It begins then, and no sooner, unless the machine is at full speed.
- Injecting calls it off, and rebuilding, nudging and running on don't.

The steering is only tested, in generated rings, and so is that the ring then empties in time and gets its new bunch.

**The lamp.** These things are proved:
- The lamp counts each focus and spread once, at its own socket, with its own setting and the Focus knob's. It counts nothing else as a lens.
- The lamp is red exactly when a lap through those lenses, in the order of their sockets, fails the textbook's test of stability. To pass, the trace of the lap's matrix, in floating point, has to lie between -2 and 2.
- The lamp on the stage is worked out from the ring and knobs that the machine is running. For a rewound lap, the lamp and the magnets that are drawn both come from the ring and knobs recorded for it.

It's only tested that the particles behave as the lamp predicts, and that the panel's words agree with it. The distances between the sockets, the panel's figures for the weave and its growth, and the choice between green and amber are only tested too.

**The ring.** Every change to the ring is checked as the page runs. It's proved that no ring escapes that check, that placing, moving or removing a part is refused exactly when the rule above says so, and that it leaves the other sockets alone. It's only tested that the pipe then turns once round, with smooth walls and clear of the portrait.

**Wiping.** These things are proved of the wipe itself:
- It leaves no mark on any wall, with Delivered and Lost at 0, and the counts still add up.
- Every particle in the ring stays exactly as it was. So do the magnets, the lap, the speed, the sweep, the time left in a rest, the portrait, the run's score and its record.

That the run then goes on just as it would have is only tested. Generated visits are played on two exhibits, of which one is wiped, and their particles, scores and records have to match. It's also only tested that the pause, the selection, Undo and Redo are left alone.

**The logbook.** These things are proved:
- At every recorded lap, the counts add up. Lost goes up by that lap's losses, and the lap has that many marks.
- Recording a hit marks the patch of wall that holds it, and leaves earlier laps alone. Pooling laps keeps each mark on its patch.
- A run's recorded laps are numbered from 1 with no gaps, and none of the last 100 is pooled.
- Time passing in a pause changes nothing in the machine or its record.

It's only tested that the record matches what really happened, so that every loss and change reaches it, and its laps begin when the machine's do. Generated visits compare each recorded lap with a copy of the machine from the end of that lap. It's also only tested which glows a rewound lap shows, which runs are kept and which lap is the worst, and that the open logbook pauses the machine and refuses what it should.

**Everything else is only tested.** That includes that each puzzle is lost as it stands and can be won, that a tap, a drag or a key asks for the right thing, and that the panel and the stage show the right counts, glows and lamp, each in its place. It also includes Undo, the pace, and the rules for reading the page. Phones are only emulated, in Chromium, and the pictures have only been seen on a GPU that's drawn in software.

## Known limits

- A held Page Up is one step for Undo at each repeat, unlike a held arrow key.
- In a window under 320 by 568, the stage can vanish.
- Inject in mid-run can cost the whole of the earlier bunch, since it turns the magnets down to suit the new one.
- A stopped run earns no star, whatever it had delivered.
- Three bunches that are injected together win Three arms unmended.
- The logbook's slider doesn't line up with its chart when the run before was longer.

The physics is simplified too. The world is flat, so a lens has only one direction to squeeze, and there's no relativity. A lens treats fast and slow particles alike. A bend sets its own strength to suit its corner, up to a limit. The repulsion goes through a grid, and not pair by pair.

## The code

The code is in site/src, and the styles are in site/style.css. The particles move on the CPU, where they can be counted exactly, and the GPU draws them.

- **physics/** has the rules, and draws nothing. Start with pipe.stet, particle.stet and beam.stet, which have the claims about losses. track.stet and optics.stet have those about the lamp, and machine.stet puts it all together and has those about the sweep. A `Layout` says which part is in each socket, and a `Design` is a layout with its knobs. From a design come the `Shape` of the pipe, the `Track` that a particle feels, and the `Optics` behind the lamp.
- **scene/** has the shaders, with a file for each thing on the stage. Start with layers.stet, which draws them in order. scene.stet gives it the live machine, and past.stet gives it a lap from the logbook.
- **logbook/** has the record of a run, in run.stet, and says which runs are kept and what's shown of them.
- **bench.stet** builds and undoes designs, and **challenges.stet** has the ones to start from. **press.stet** tells a tap from a drag, and **exhibit.stet** runs the machine in real time.
- **workshop.stet**, **operator.stet** and **archive.stet** hold the page's state, for building, running and looking back.
- **wishes.stet** is the only way for a control to change the ring or the machine, and it's where the open logbook refuses one. package.stet keeps the other files from going round it.
- **app.stet**, **stage_view.stet** and **panel/** have the views. **keys.stet** has the shortcuts, **readings.stet** has the panel's figures and the lamp's words, and **messages.stet** shows scores and refusals.
- **page_tests/** has the tests that open the page, with a file for each topic, and their helpers are in visitor.tests. Every other test is beside the file that it tests.

The page uses Stet's look, icons, dialog, toasts, tooltips, shortcuts and undo. It leaves extra/sortable, which drags rows of markup, since the parts here are drawn on a canvas. Stet has no part for charts, so the logbook's is plain SVG.
