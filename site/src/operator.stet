// Runs the exhibit and draws it, once for each frame. The exhibit is large and always changing, so
// it stays inside the task. The panel sends it orders, and gets a few readings back.
import browser
import gpu
import graphics
import widgets/toasts
import ./challenges { Challenge }
import ./exhibit { Exhibit, Pace }
import ./readings { Readings }
import ./workshop

pub type Order = inject | nudge | start_over

pub var has_gpu: Bool? = none
pub var latest = Readings()
pub var best_scores = Map<Challenge, Int>()
var screen: HTMLCanvasElement? = none
var orders: List<Order> = []

// A pause leaves the running pace alone, so that's the one to carry on at.
var running_pace = Pace.normal
var is_paused = false
pub live pace = if @is_paused { Pace.paused } else { @running_pace }

pub fn draw_on(canvas: HTMLCanvasElement) { @screen = canvas }

pub fn set_pace(chosen: Pace) {
  @is_paused = chosen is :paused
  if not @is_paused { @running_pace = chosen }
}

pub fn toggle_pause() { @is_paused = not @is_paused }

pub fn order(wish: Order) { @orders.push(wish) }

pub fn start(challenge: Challenge) {
  workshop.open(challenge)
  run_afresh()
}

pub fn start_over() {
  workshop.start_over()
  run_afresh()
}

fn run_afresh() {
  @orders = [:start_over]
  @is_paused = false
}

pub fn is_solved(challenge: Challenge) -> Bool {
  challenge.is_puzzle and (@best_scores.get(challenge) else 0) >= challenges.goal
}

// A browser may take its GPU away, as after a long sleep, and then have none for a while.
task find_gpu {
  loop {
    @has_gpu = await gpu.start()
    if @has_gpu == true {
      await gpu.lost()
      @has_gpu = none
    }

    await sleep(2s)
  }
}

// Nothing that matters is kept on the GPU, so the run carries on without one.
task play {
  var running = Exhibit(workshop.track), last_frame = await Window.next_frame()
  loop {
    now = await Window.next_frame()
    obey(edit running)
    if running.advance((now - last_frame) / 1000.0, @pace) is some(score) { announce(score) }
    last_frame = now
    @latest = Readings.of(running.machine)
    if @has_gpu == true and @screen is some(canvas) {
      graphics.resize_to_display(canvas)
      running.scene.draw(canvas, running.machine, workshop.work)
    }
  }
}

fn obey(edit running: Exhibit) {
  running.keep_up_with(workshop.track)
  if @orders.is_empty() { return }
  for wish in replace(edit @orders, []) {
    match wish {
      :inject => running.inject()
      :nudge => running.nudge()
      :start_over => running = Exhibit(workshop.track)
    }
  }
}

// The walls say enough about a run that delivered nothing.
fn announce(score: Int) {
  challenge = workshop.challenge
  @best_scores[challenge] = max(@best_scores.get(challenge) else 0, score)
  if challenge.is_puzzle and score >= challenges.goal {
    toasts.show("{score}% delivered. You solved {challenge.title}!", kind: :success)
  } else if score > 0 {
    toasts.show("{score}% delivered.")
  }
}
