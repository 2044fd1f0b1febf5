// Runs the exhibit and draws it, once for each frame. The exhibit is large and always changing, so
// it stays inside the task. The panel sends it orders, and gets a few readings back.
import browser
import gpu
import graphics
import ./archive
import ./challenges { Challenge }
import ./exhibit { Exhibit, Pace }
import ./messages
import ./readings { Readings }
import ./scene/past
import ./workshop

pub type Order = inject | nudge | wipe | start_over | show_logbook

pub var has_gpu: Bool? = none
pub var latest = Readings()
pub var best_scores = Map<Challenge, Int>()
var screen: HTMLCanvasElement? = none
var orders: List<Order> = []

// A pause leaves the running pace alone, so that's the one to carry on at. The logbook leaves both
// alone.
var running_pace = Pace.normal
var is_paused = false
pub live pace = if @is_paused or archive.is_open { Pace.paused } else { @running_pace }

pub fn draw_on(canvas: HTMLCanvasElement) { @screen = canvas }

pub fn set_pace(chosen: Pace) {
  if archive.is_open { return }
  @is_paused = chosen is :paused
  if not @is_paused { @running_pace = chosen }
}

pub fn toggle_pause() {
  if not archive.is_open { @is_paused = not @is_paused }
}

pub fn order(wish: Order) {
  if not archive.is_open { @orders.push(wish) }
}

pub fn toggle_logbook() {
  if archive.is_open {
    archive.close()
  } else {
    workshop.let_go()
    order(:show_logbook)
    archive.open()
  }
}

pub fn use_shown_ring() {
  shown = archive.shown else return
  workshop.put_back(shown.entry.design)
  archive.close()
}

pub fn start(challenge: Challenge) {
  workshop.open(challenge)
  run_afresh()
}

pub fn start_over() {
  workshop.start_over()
  run_afresh()
}

fn run_afresh() {
  archive.close()
  @orders = [:start_over]
  @is_paused = false
}

pub fn is_solved(challenge: Challenge) -> Bool {
  challenge.is_puzzle and (@best_scores.get(challenge) else 0) >= challenges.goal
}

// A browser may take its GPU away, as after a long sleep, and then have none for a while.
task find_gpu {
  loop {
    @has_gpu = await gpu.start()
    if @has_gpu == true {
      await gpu.lost()
      @has_gpu = none
    }

    await sleep(2s)
  }
}

// Nothing that matters is kept on the GPU, so the run carries on without one.
task play {
  var running = Exhibit(workshop.track), playing = copy workshop.challenge
  var last_frame = await Window.next_frame()
  loop {
    now = await Window.next_frame()
    obey(edit running, edit playing)
    if running.advance((now - last_frame) / 1000.0, @pace) is some(ended) {
      announce(ended.latest().score)
      archive.file_finished(playing, ended)
    }

    last_frame = now
    @latest = Readings.of(running.machine)
    if @has_gpu == true and @screen is some(canvas) {
      graphics.resize_to_display(canvas)
      if archive.shown is some(shown) {
        past.draw(canvas, shown)
      } else {
        running.scene.draw(canvas, running.machine, workshop.work)
      }
    }
  }
}

// `playing` is the exhibit's challenge, which the visitor may just have left.
fn obey(edit running: Exhibit, edit playing: Challenge) {
  // A run that's being stopped ends with its own ring, and not the next run's.
  if not @orders.has(:start_over) { running.keep_up_with(workshop.track) }
  if @orders.is_empty() { return }
  for wish in replace(edit @orders, []) {
    match wish {
      :inject => running.inject()
      :nudge => running.nudge()
      :wipe => running.wipe()
      :start_over => {
        if running.run_under_way() is some(stopped) { archive.file_stopped(playing, stopped) }
        (running, playing) = (Exhibit(workshop.track), workshop.challenge)
      }
      :show_logbook => archive.lay_out(playing, running.run_under_way())
    }
  }
}

// The walls say enough about a run that delivered nothing.
fn announce(score: Int) {
  challenge = workshop.challenge
  @best_scores[challenge] = max(@best_scores.get(challenge) else 0, score)
  if challenge.is_puzzle and score >= challenges.goal {
    messages.show("{score}% delivered. You solved {challenge.title}!", kind: :success)
  } else if score > 0 {
    messages.show("{score}% delivered.")
  }
}
