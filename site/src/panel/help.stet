// The museum's placard, which explains what's on the stage.
import icons { Icon }
import widgets/dialog
import widgets/shortcuts
import ../keys
import ../logbook/run
import ../physics/sweep

pub view Help() {
  var is_open = false

  <button
    class="icon ghost"
    aria-label="How it works"
    data-tip="How it works"
    on.click={@is_open = true}
  >
    <Icon name={icons.circle_question_mark}/>
  </button>
  if @is_open {
    <dialog.Dialog class="help" aria-label="The placard" on.close={@is_open = false}>
      <header class="line">
        <h2>"How it works"</h2>
        <button class="icon ghost" aria-label="Close" on.click={@is_open = false}>
          <Icon name={icons.x}/>
        </button>
      </header>
      <Placard/>
      <h3>"Keys"</h3>
      <shortcuts.Sheet commands={keys.commands}/>
    </dialog.Dialog>
  }
}

view Placard() {
  <p>
    "A bunch of particles leaves the source and circles the ring, getting faster on each lap. "
    "At full speed, whatever is left goes to the target. "
    "The particles repel each other and every magnet is slightly wrong, so that takes some care."
  </p>
  <h3>"The portrait"</h3>
  <p>
    "Each particle leaves a dot as it passes the station at the top of the ring. "
    "The dot is to the right if the particle is near the outer wall, and higher if it's heading that way. "
    "A healthy bunch is round. An arm that crosses the dashed circle is about to scrape the pipe."
  </p>
  <h3>"The lamp"</h3>
  <p>
    "Lenses make a stray particle weave from side to side. "
    "The lamp follows one through the magnets in order, and is red if its weave would grow without end. "
    "It goes by the lenses alone, so a crowded bunch can be lost on green, or survive when it's only just red. "
    "The needle shows the fraction of a weave that's left over after each lap. "
    "In an amber zone the weave repeats every few laps, so the same errors keep adding up."
  </p>
  <h3>"The push"</h3>
  <p>
    "The push swings back and forth in time with the bunch. "
    "A latecomer gets more of it and catches up, and a leader gets less. "
    "The bends have to work harder as the speed rises, and one with a red rim is too sharp to last."
  </p>
  <h3>"The walls"</h3>
  <p>
    "The dashed lines in the pipe show how wide a new bunch will be. "
    "An orange glow stays wherever a particle has hit the wall, until you wipe it or start over."
  </p>
  <p>
    "Wipe takes every glow off the walls, and begins the count again from the particles that are circulating. "
    "Your ring, the beam, your scores and the logbook stay as they are."
  </p>
  <h3>"The sweep"</h3>
  <p>
    "When {sweep.most_strays} particles or fewer have been circling for three laps, "
    "the machine steers them into the wall to make way for a new bunch. They count as lost. "
    "No sweep begins at full speed, and Inject calls one off."
  </p>
  <h3>"The logbook"</h3>
  <p>
    "The Logbook button pauses the machine, and charts this run, any of the last five, or your best. "
    "The bars are each lap's losses, the line is the number circulating, and the faint one is the run before. "
    "A flag marks a change, a nudge, another bunch or a sweep. "
    "Laps before the last {run.kept_laps} share one hollow bar, which shows their average."
  </p>
  <p>
    "The slider rewinds to the end of any lap. "
    "The floor turns brown, that lap's losses glow white, and the run's earlier ones glow red. "
    "Looking changes nothing, but Use this ring puts back that lap's ring and knobs."
  </p>
}
