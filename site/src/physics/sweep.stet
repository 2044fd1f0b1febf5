// A few strays can circle for ever, too faint to see, and no new bunch would come. So the machine
// gives them a few laps, and then sweeps them into the wall.
import ./pacer { Pacer }

// A ring that holds more particles than this is never swept.
pub const most_strays = 24

const waiting_laps = 3.0

// A sweep that's due begins once the pacer has reached this lap.
pub type Sweep = idle | due(lap: F64) | under_way

// What comes next, when a step has left this many particles in the ring and the pacer here.
pub fn Sweep.after(self, circulating: Int, pacer: Pacer) -> Sweep {
  if circulating > most_strays { return :idle }
  match self {
    :idle => :due(pacer.laps + waiting_laps)

    // At full speed, the survivors are about to be delivered.
    :due(lap) if pacer.laps >= lap and not pacer.is_at_full_speed() => :under_way
    else => self
  }
}
