# Keep the Beam Together

A particle ring that you build like a roller coaster. A bunch of 2,400 particles, which all repel each other, leaves the source and circles the ring. A timed push speeds it up, and at full speed whatever has survived goes to the target. Small errors can add up on every lap, until the portrait in the middle grows arms and the walls begin to glow.

- **Build while it runs.** Tap an empty socket to add a bend, a lens, a twist or a push. Drag a part to move it or to swap two, and drag a bend to pull the pipe into a new shape.
- **Turn the knobs** for the focus and the push's timing, and in free play for the crowding and the magnets' flaws.
- **Change your mind.** Undo takes back a change to the ring, a slide of any slider, or starting over, and Redo puts it back. A slide lasts from taking hold to letting go, or for one press of a key, however long an arrow key is held. Each challenge stays as you left it while you try another.
- **Meddle.** Tap the portrait to nudge the bunch, inject another, or change the pace. After a pause, carrying on, starting over or choosing a ring goes back to the pace that was last running.
- **Wipe the walls.** The Wipe button, or the key "w", takes every glow off the walls and begins the panel's count again. The ring, the beam, the scores and the logbook are left alone.
- **Look back.** The Logbook button, or the key "l", pauses the machine and charts a run. A slider rewinds the page to the end of any lap, and Use this ring puts that lap's ring and knobs back.
- **Solve six puzzles** by delivering 90% of a bunch, or play freely with three more rings. If several bunches share the ring, the best one counts.

The page's **?** button explains the instruments and lists the keys. The pace buttons, Nudge, Inject and Logbook stay in view, and in a small window the rest of the panel scrolls above them. Nothing is saved between visits. It's written in Stet, and needs a browser that has WebGPU, in a window that's at least 320 by 568, either way up.

    stet run --watch    # serves it at http://127.0.0.1:8080
    stet prove          # proves the claims
    stet test           # runs the tests, some of them in Chromium

## The rules

The proofs, here and in the next two sections, are about the machine and its record. The page around them is only tested: that a tap, a drag or a key asks for the right thing, and that the panel and the picture show the right counts, glows and lamp. No proof says that the page never crashes or hangs, or that a run ends.

**Circulating, delivered and lost particles always total the number injected.** This is proved. A particle in the feed pipe counts as circulating. It's also proved that none is delivered before the machine reaches full speed, though a particle itself may be slower. It's only tested that the survivors are delivered then, and that a bunch's score counts just its own particles.

**Each loss is marked where the particle first hit the wall.** A particle's path is a chain of short, straight flights. Places are measured along and across the pipe, so when a bend is dragged, the particles and the marks move with the pipe. These things are proved:
- A flight reports a hit exactly when it touches a wall, and gives the first place where it does.
- Each flight starts where the one before it ended. Injecting, nudging, repelling and rebuilding leave each particle at its place in the pipe.
- A particle is lost exactly when one of its flights hits. It flies no farther, and it's that particle which leaves the ring. Every other one stays as its own flight left it, unless it's delivered.
- Each loss adds one mark to the patch of wall that holds its hit. The marks total the losses, and neither running the machine nor rebuilding it takes one away.
- Turning marks into glows gives one at the middle of each marked patch, and no others.

Which way and how far each flight goes is only tested, and that includes all that the magnets do to a particle. It's also only tested that the glows are made from the beam's own marks, and drawn in the right place on the floor.

Starting over, or choosing another ring, begins a new count on clean walls, and so does Wipe.

**The last strays are swept out.** When 24 particles or fewer have been circulating for three whole laps of the machine, it steers them into the nearer wall, and the ring is empty within one more lap, whatever the magnets are. They're counted and marked like any other loss, and the run ends, rests and starts again. So a ring that's down to 24 always gets a new bunch by itself, unless it's paused. A run with more than 24 goes on for as long as it likes, as Pinwheel's does.

No sweep begins once the machine is at full speed. One that has begun carries on, though a particle that reaches the open exit first is delivered. Inject calls off a sweep that's due or under way, and the three laps are counted afresh. These things are proved:
- No sweep is ever due or under way in a ring that holds more than 24 particles.
- A sweep falls due three laps after the ring is down to 24 or fewer. It begins then, and no sooner, unless the machine is at full speed.
- Injecting calls it off, and rebuilding, nudging and running on don't.

The steering is only tested, in generated rings, and so is that the ring then empties in time and gets its new bunch.

**The stability lamp is worked out from the magnets in their actual order.** These things are proved:
- The lamp counts each focus and spread once, at its own socket, with its own setting and the Focus knob's. It counts nothing else as a lens.
- The lamp is red exactly when a lap through those lenses, in the order of their sockets, fails the textbook's test of stability. To pass, the trace of the lap's matrix, in floating point, has to lie between -2 and 2.
- The lamp on the stage is worked out from the ring and knobs that the machine is running.

It's only tested that the particles behave as the lamp predicts, and that the panel's words agree with it. The distances between the sockets, the panel's figures for the weave and its growth, and the choice between green and amber are only tested too.

The lamp is about a lone particle near the middle of the pipe, so it goes by the lenses and the distances between them. It doesn't see crowding, twists or flaws. A green ring can still lose its bunch, and one that's only just red can deliver most of it. Three arms with the Focus knob at 50% is red, and delivers about 79%. That's mostly the work of the crowding and the flaws, without which it delivers under 20%.

**The ring always closes.** Every change to the ring is checked as the page runs. It's proved that placing, moving or removing a part is refused exactly when it would leave ten sockets in a row without a bend, two bends touching, or a part on the station. It's also proved that no ring escapes that check, and that placing, moving or removing a part leaves the other sockets alone. That the pipe then turns once round, with smooth walls and clear of the portrait, is only tested.

The rest is only tested: that the particles repel without pushing the bunch as a whole, that the push gathers stragglers, that each puzzle is lost as it stands and can be won, that the last 200 changes in each challenge can be undone, that each slide is one of them, that a pause keeps the pace, that the bottom buttons are in view, and that each kind of thing is drawn in its place. The pictures have only been seen on a GPU that's drawn in software.

## The logbook

**Runs and laps.** A run lasts from an injection into the empty ring until it's empty again. Its laps are numbered from 1, as the panel numbers them, and the time in the feed pipe belongs to the lap that follows. An Inject in mid-run begins the next lap, and the logbook's numbers carry on, though the panel's go back. Starting over or choosing a ring files the run as "Stopped", with no score and with its survivors still circulating. One that's stopped in its first lap is dropped.

**What's kept.** Each challenge has its own logbook, for this visit. It holds the run under way, the previous five, and the best-scoring one, which is the latest of equals. A run keeps its last 100 laps. Earlier ones are pooled in one entry, which has all their marks and flags, and otherwise shows the end of the last of them.

**The chart** opens on the newest run's last lap, even an unfinished one. It has a bar for each lap's losses and a line for the number circulating, with the previous kept run's line faintly behind. A lap is flagged if the ring or a knob changed, the bunch was nudged, another was injected, or a sweep began. The worst lap is the single one that lost most, or the earliest of equals.

**Rewinding** shows the end of a lap: its portrait, which is thinned, its ring, knobs, speed and lamp, and the counts for that run alone. The walls glow with that run's losses so far, and the lap's own stand out. The live bunch isn't drawn.

**Looking changes nothing.** While the logbook is open the machine is paused, and nothing can be built, undone, nudged, injected, wiped or set running. Closing it goes back to the pace, or the pause, that it interrupted. Starting over or choosing a ring closes it. So does Use this ring, which is one step for Undo, or none if nothing differs, and the live beam carries on through it.

**At every lap, a run's circulating, delivered and lost total its injected.** Each loss is in exactly one entry, marked where it first hit the wall. **The lamp that's shown is always worked out from the magnets that are shown.**

These things are proved:
- At every recorded lap, circulating, delivered and lost total injected. Lost goes up by that lap's losses, and the lap has that many marks.
- Recording a hit marks the patch of wall that holds it, and leaves earlier laps alone. Pooling laps keeps each mark on its patch.
- A run's recorded laps are numbered from 1 with no gaps, and none of the last 100 is pooled.
- The magnets and the lamp that are drawn for a rewound lap both come from the ring and knobs recorded for it.
- Time passing in a pause changes nothing in the machine or its record.

That the record matches what really happened is only tested: that every loss and change reaches it, and that its laps begin when the machine's do. Generated visits compare each recorded lap with a copy of the machine from the end of that lap. The rest is only tested too: which glows a rewound lap shows, which runs are kept, which lap is the worst, and that the open logbook pauses the machine and refuses every control.

These were left open, and decided as follows:
- The worst lap is remembered even once it's been pooled. The pool's bar is hollow, and shows the average of its laps.
- A stopped run is one of the previous five, but is never the best.
- A change or a nudge during a rest flags no lap, and an Inject that's refused begins none. A nudge is flagged even if the bunch is still in the feed pipe.
- Opening the logbook lets go of a part or a knob that's being held, and hides any toast.

At 1100 by 680 the logbook needs no scrolling. On a phone, its slider stays in view under the ring.

## Wiping

Wipe takes every glow off the walls, and the panel's count begins again with Delivered and Lost at 0. Later losses glow and are counted as usual. It works at once, at any pace, and a paused machine stays paused. It does nothing while the logbook is open.

**Wiping changes nothing that any particle does, and no score.** The beam, the lap, the speed, the portrait, the ring, the knobs and the selected part are left alone, and a rest or a sweep ends when it would have. It isn't a step for Undo and doesn't use up Redo, and neither of them brings the glows back.

**The logbook shows the same, whether or not anyone wiped.** It keeps every run whole, and a wipe begins no run or lap, and flags none.

These things are proved of the wipe itself:
- It leaves no mark on any wall, with Delivered and Lost at 0, and the counts still add up.
- Every particle in the ring stays exactly as it was. So do the magnets, the lap, the speed, the sweep, the time left in a rest, the portrait, the run's score and its record.

That the run then goes on just as it would have is only tested. Generated visits are played on two exhibits, of which one is wiped, and their particles, scores and records have to match. It's also only tested that the open logbook refuses a wipe, and that the pause, the selection, Undo and Redo are left alone.

These were left open, and decided as follows:
- After a wipe in mid-run, Injected begins again at the number circulating, so that the counts still add up. The run is still scored on its whole bunch, so it can score 55% though the panel has lost none.
- The sparks that losses throw from the wall go with the glows, since in a pause they would hang there. The burst at the target and its lit rim stay.
- The open logbook has no Wipe button, since the counts there are one run's own.

Wipe is beside the counts, so it's in view whenever they are. At 1100 by 680 that needs no scrolling.

## Reading and touching the page

These rules hold in any window that's at least 320 by 568, either way up, with a mouse or a touch screen. They're only tested, in Chromium, where the phones are emulated.

**Every message can be read whole.** A score, or the reason for a refusal, lies at the top of the panel, over the title or whatever has been scrolled there. It hides no socket and none of the bottom buttons. One shows at a time, the newest, for five seconds or until its × is pressed. A press anywhere else on it goes to whatever is underneath.

**No tip hides a knob, or takes a press.** A knob's tip, or a bottom button's, lies at the edge of the stage: level with its control if the panel is beside the stage, and at the foot of the stage if it's underneath.

**The panel fits the width,** in every challenge and with the logbook open or closed, so it never scrolls sideways. A name that's too long for its list ends in "…" until the list is opened.

**A tap on the stage never moves a part.** A finger that stays within 12 pixels of where it landed has only tapped, and selects or places. Once it has gone farther it's dragging, even if it comes back. A mouse or a pen drags as soon as it has moved 30 cm across the floor, and no finger drags sooner than that.

## Settled questions

- **A particle that reaches the open exit is delivered, whatever its own speed.** The exit opens when the machine reaches full speed. Hairpins with the Timing knob at 100% delivers 3%, some of it at 1.8× while the panel says 2.5×.
- **A bunch that's wider than the pipe starts squeezed just inside the wall.** That happens close to a whole-number tune, and the particles that are heading inward fly on. Three arms with the Focus knob at 88.5% starts 1,581 there, and loses about half that many at the station.

## Known limits

- A held Page Up is one step for Undo at each repeat, unlike a held arrow key.
- In a window under 320 by 568, the stage can vanish.
- Inject in mid-run can cost the whole of the earlier bunch, since it turns the magnets down to suit the new one.
- A stopped run earns no star, whatever it had delivered.
- Three bunches that are injected together win Three arms unmended.
- The logbook's slider doesn't line up with its chart when the run before was longer.

## What's simplified

The world is flat, so a lens has only one direction to squeeze, and there's no relativity. A lens treats fast and slow particles alike. A bend sets its own strength to suit its corner, up to a limit. The repulsion goes through a grid, and not pair by pair. The particles move on the CPU, where they can be counted exactly, and the GPU draws them.

## The code

It's all in site/src.

- **physics/** has the rules, and draws nothing. Start with pipe.stet, particle.stet and beam.stet, which have the claims about losses. track.stet and optics.stet have those about the lamp, and machine.stet puts it all together and has those about the sweep.
- **scene/** has the shaders, a file for each thing on the stage. Start with scene.stet. past.stet draws a lap from the logbook.
- **logbook/** has the record of a run, in run.stet, which runs are kept, and what's shown of them.
- **bench.stet** builds rings, **challenges.stet** has the ones to start from, and **exhibit.stet** runs the machine in real time.
- **workshop.stet**, **operator.stet** and **archive.stet** hold the page's state, **messages.stet** shows its scores and refusals, and **app.stet**, **stage_view.stet** and **panel/** have its views.

The page uses Stet's look, icons, dialog, toasts, tooltips, shortcuts and undo. It leaves extra/sortable, which drags rows of markup, since the parts here are drawn on a canvas. Stet has no part for charts, so the logbook's is plain SVG.
