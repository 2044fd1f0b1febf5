import ../physics/knobs { Knobs }
import ../physics/pacer { Pacer }
import ../physics/particle { Particle, Tick }
import ../physics/pipe { Spot }
import ../physics/samples { Edit }
import ../physics/shape
import ../physics/track { Track }

// A clean beam in which each of these particles has flown until it hit a wall, and their hits.
fn crashed(particles: [Particle], track: Track) -> (Beam, List<Hit>) {
  var marked = Beam()
  marked.inject(particles)
  hits = marked.advance(track, Tick { pacer: Pacer {}, stride: 5.0 }).hits
  expect hits.size == particles.size
  (marked, hits)
}

fn aimed(slope: F64) -> Particle { Particle { spot: Spot { along: 0, offset: 0 }, slope } }

const flat_top = Track(samples.square(), knobs: Knobs { flaws: 0 })

test "a glow is where a ruler puts the loss" {
  // The station is on a straight, so this particle meets a wall 2 m along, where a patch is 6.4 cm.
  (slope, side) = each((0.36, 1.0), (-0.36, -1.0))
  heading = (shape.corner(4, 50) - shape.corner(31, 50)).normalize_or_zero()
  left = Point { x: heading.y, y: -heading.x }
  loss = flat_top.shape.nodes[0].at + heading * 2.0 + left * (0.72 * side)

  [glow] =
    Heat().glows(crashed([aimed(slope)], flat_top).0, flat_top.shape) else panic("there's one")
  expect (glow.at.to_f64() - loss).dot(heading).abs() < 0.033
  expect (glow.at.to_f64() - loss).dot(left).abs() < 1e-5
}

test "anywhere in any ring, a glow is within half a patch of its loss" (
  edits: List<Edit>,
  along: pipe.Along,
  is_outward: Bool,
) {
  track = Track(samples.edited(samples.regular(40), edits))
  start = Particle { spot: Spot { along, offset: 0 }, slope: if is_outward { 9.0 } else { -9.0 } }
  (marked, hits) = crashed([start], track)
  [glow] = Heat().glows(marked, track.shape) else panic("there's one")

  side = if is_outward { 0.72 } else { -0.72 }
  first = hits[0].along / 1000 * 1000
  patch_meters = (track.shape.place(first + 999, side) - track.shape.place(first, side)).length()
  expect (glow.at.to_f64() - track.shape.place(hits[0].along, side)).length()
    < 0.501 * patch_meters + 1e-5
}

test "a patch flashes as it's hit, and then keeps an ember that's brighter for more losses" {
  (marked, hits) = crashed([aimed(-0.36), aimed(0.36), aimed(0.36)], flat_top)
  var heat = Heat()
  heat.add(hits.first_where(hit => hit.wall is :inner) else panic("one went inward"))
  [fresh, stale] = heat.glows(marked, flat_top.shape) else panic("there are two")
  expect fresh.color.r > 2 * stale.color.r

  heat.cool(3600.0)
  [single, double] = heat.glows(marked, flat_top.shape) else panic("there are two")
  expect double.color.r > single.color.r > 0.3
}

test "in the logbook, one loss of the lap's own outshines a whole bunch from before" {
  var so_far = List.filled(patch_count, 0), own = List.filled(patch_count, 0)
  (so_far[5], so_far[900], own[900]) = (2400, 1, 1)
  [earlier, latest] = past_glows(so_far, own, flat_top.shape) else panic("there are two")
  expect latest.color.r > 2 * earlier.color.r and latest.color.g > 10 * earlier.color.g
}
