// Runs for the tests to share.
import ../physics/beam { Report }
import ../physics/machine { Machine }
import ../physics/samples { square }
import ../physics/track { Track }
import ../scene/portrait { Sketch }
import ./run { Run }

// A run of one bunch whose laps lose these many. Each loses them on the patch that has its number.
pub fn losing(losses: [Size]) -> Run {
  var machine = Machine(Track(square()))
  machine.inject()
  var made = Run(machine)
  for k, count in losses {
    if k > 0 { made.begin_lap(Sketch()) }
    made.record(Report { hits: List.filled(count, beam.middle_of(k + 1)) }, machine)
  }

  made
}
