// Tells a tap on the stage from a drag. This is the only place that does, so the bench carries a
// part wherever it's told to.
import ./bench { Move }
import ./physics/shape { Point }

// No press drags until it has gone this far across the floor.
const slack_meters = 0.3

// A finger that stays this near to where it landed has only tapped. On a phone, that's farther.
const tap_pixels = 12.0

// Where a pointer is, in the window's pixels and in meters on the floor.
pub data Position { pixel: Point, place: Point }

// A mouse's button, a pen or a finger, from going down until it lifts.
pub type Press {
  pub readonly pointer_id: Int,
  landing: Position,
  is_finger_tapping: Bool,
  has_left_slack: Bool = false,
  held_back: List<Move> = [],
}

pub fn Press.new(pointer_id: Int, landing: Position, is_finger: Bool) -> Press {
  Press { pointer_id, landing, is_finger_tapping: is_finger }
}

// Returns the moves for the bench to make, now that the pointer has come here.
//
// A finger's moves are held back for as long as it may be tapping. If it turns out to be dragging,
// they're all handed over, and not just the last. A part stays at the last place where it fitted,
// which may be one of those, and it would otherwise stop short of where a mouse would leave it.
pub fn Press.move_to(edit self, now: Position) -> List<Move> {
  if (now.place - @landing.place).length() > slack_meters { @has_left_slack = true }
  @held_back.push(if @has_left_slack { :drag(now.place) } else { :hover(now.place) })

  // A browser rounds a finger's place, which can make a slip of just 12 pixels a hair longer.
  if (now.pixel - @landing.pixel).length().round_to(2) > tap_pixels { @is_finger_tapping = false }
  if @is_finger_tapping { [] } else { replace(edit @held_back, []) }
}
