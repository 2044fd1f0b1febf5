// Runs the exhibit and draws it, once for each frame. The exhibit is large and always changing, so
// it stays inside the task. wishes.stet gives it orders, and the panel gets a few readings back.
import browser
import gpu
import graphics
import ./archive
import ./challenges { Challenge }
import ./exhibit { Exhibit, Pace }
import ./messages
import ./readings { Readings }
import ./scene/past
import ./workshop

// What a visitor can have done to the exhibit. An order waits for the next frame.
pub type Order = inject | nudge | wipe

pub var has_gpu: Bool? = none
pub var latest = Readings()
pub var best_scores = Map<Challenge, Int>()
var screen: HTMLCanvasElement? = none
var orders: List<Order> = []
var needs_new_exhibit = false

// A pause leaves the running pace alone, so that's the one to carry on at. The logbook leaves both
// alone.
var running_pace = Pace.normal
var is_paused = false
pub live pace = if @is_paused or archive.is_open { Pace.paused } else { @running_pace }

pub fn draw_on(canvas: HTMLCanvasElement) { @screen = canvas }

pub fn set_pace(chosen: Pace) {
  @is_paused = chosen is :paused
  if not @is_paused { @running_pace = chosen }
}

pub fn toggle_pause() { @is_paused = not @is_paused }

pub fn give(order: Order) { @orders.push(order) }

// The next frame stops the run, and sets the workshop's ring going on a clean machine. Orders that
// are still waiting were meant for the old one.
pub fn replace_exhibit() {
  (@needs_new_exhibit, @orders) = (true, [])
  @is_paused = false
}

pub fn is_solved(challenge: Challenge) -> Bool {
  challenge.is_puzzle and (@best_scores.get(challenge) else 0) >= challenges.goal
}

// A browser may take its GPU away, as after a long sleep, and then have none for a while.
task find_gpu {
  loop {
    @has_gpu = await gpu.start()
    if @has_gpu == true {
      await gpu.lost()
      @has_gpu = none
    }

    await sleep(2s)
  }
}

// Nothing that matters is kept on the GPU, so the run carries on without one.
task play {
  var running = Exhibit(workshop.track), playing = copy workshop.challenge
  var last_frame = await Window.next_frame()
  loop {
    now = await Window.next_frame()
    follow_workshop(edit running, edit playing)
    obey(edit running)
    if archive.is_waiting_for_runs { archive.list_runs(playing, running.run_under_way()) }
    if running.advance((now - last_frame) / 1000.0, @pace) is some(ended) {
      announce(ended.latest().score)
      archive.file_finished(playing, ended)
    }

    last_frame = now
    @latest = Readings.of(running.machine)
    if @has_gpu == true and @screen is some(canvas) {
      graphics.resize_to_display(canvas)
      if archive.shown is some(shown) {
        past.draw(canvas, shown)
      } else {
        running.scene.draw(canvas, running.machine, workshop.work)
      }
    }
  }
}

// `playing` is the exhibit's challenge, which the visitor may just have left.
fn follow_workshop(edit running: Exhibit, edit playing: Challenge) {
  if @needs_new_exhibit {
    // The run that's being stopped ends with its own ring, and not the next run's.
    if running.run_under_way() is some(stopped) { archive.file_stopped(playing, stopped) }
    (running, playing) = (Exhibit(workshop.track), workshop.challenge)
    @needs_new_exhibit = false
  } else {
    running.keep_up_with(workshop.track)
  }
}

fn obey(edit running: Exhibit) {
  if @orders.is_empty() { return }
  for order in replace(edit @orders, []) {
    match order {
      :inject => running.inject()
      :nudge => running.nudge()
      :wipe => running.wipe()
    }
  }
}

// The walls say enough about a run that delivered nothing.
fn announce(score: Int) {
  challenge = workshop.challenge
  @best_scores[challenge] = max(@best_scores.get(challenge) else 0, score)
  if challenge.is_puzzle and score >= challenges.goal {
    messages.show("{score}% delivered. You solved {challenge.title}!", kind: :success)
  } else if score > 0 {
    messages.show("{score}% delivered.")
  }
}
