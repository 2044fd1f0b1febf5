// What the panel says about the machine.
import ./logbook/run { Entry }
import ./physics/machine { Machine }
import ./physics/optics { Optics, Resonance, resonance_near }
import ./physics/track { Track, full_speed }

pub type Readings {
  pub readonly injected: Int = 0,
  pub readonly circulating: Int = 0,
  pub readonly delivered: Int = 0,
  pub readonly lost: Int = 0,
  pub readonly lap: Int = 0,
  pub readonly speed: F64 = 1.0,
  pub readonly has_room: Bool = true,
}
  claim @circulating + @delivered + @lost == @injected

pub fn Readings.new() -> Readings { Readings {} }

pub fn Readings.of(machine: Machine) -> Readings {
  claim result.injected == machine.beam.injected
    and result.circulating == machine.beam.circulating.size
  claim result.delivered == machine.beam.delivered and result.lost == machine.beam.marks.sum()

  Readings {
    injected: machine.beam.injected,
    circulating: machine.beam.circulating.size,
    delivered: machine.beam.delivered,
    lost: machine.beam.lost,
    lap: machine.pacer.lap(),
    speed: machine.pacer.speed.round_to(2),
    has_room: machine.has_room(),
  }
}

// One run's own readings, at the end of one of its laps.
pub fn Readings.at(entry: Entry) -> Readings {
  Readings {
    injected: entry.injected,
    circulating: entry.circulating,
    delivered: entry.delivered,
    lost: entry.lost,
    lap: entry.lap,
    speed: entry.pacer.speed.round_to(2),
  }
}

pub fn verdict(optics: Optics) -> Text {
  claim (result == "Unstable") == (optics is :unstable(_))

  match optics.lamp() {
    :green => "Stable"
    :amber(_) => "Near a resonance"
    :red => "Unstable"
  }
}

pub fn explanation(optics: Optics) -> Text {
  match optics {
    :stable(weave) => {
      trouble = resonance_near(weave.tune).map(trouble_with) else "so errors cancel out"
      "Particles weave {weave.tune.to_fixed(2)} times a lap, {trouble}."
    }
    :unstable(growth) if growth < 1.005 => "Nothing brings a stray back to the middle."
    :unstable(growth) =>
      "In this order, the lenses throw a stray {growth.to_fixed(2)} times as far each lap."
  }
}

table trouble_with(resonance: Resonance) -> Str {
  :whole   => "so errors add up on every lap"
  :half    => "so errors add up every second lap"
  :third   => "so errors add up every third lap"
  :quarter => "so errors add up every fourth lap"
}

// Why this ring can't bring a bunch to full speed, if there's a plain reason.
pub fn warning(track: Track) -> Text? {
  if track.total_push() == 0.0 { return "With no push, the bunch won't speed up." }

  if track.knobs.timing == 0 { return "With no timing, the bunch won't speed up." }

  if track.top_speed() >= full_speed { return none }
  "The sharpest bend will give way at {track.top_speed().to_fixed(2)}× speed."
}
