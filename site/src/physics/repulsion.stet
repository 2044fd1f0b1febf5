// The particles repel each other. Asking every pair would take too long, so their charge is shared
// out over a grid that's wrapped round the ring, and each is pushed by the charge in that.
import ./beam { Beam }
import ./particle { Particle }
import ./pipe { half_width }
import ./track { Track }

const slice_count = 64
const lane_count = 32

// How hard one particle pushes across the pipe and along it, with the crowding knob at 100.
const sideways_strength = 5e-6
const lengthways_strength = 4e-7

// A particle's place in the grid. It's `ahead` of the way from its slice to the next one, and
// `out` of the way from its lane to the next one.
data Cell { slice: Slice, lane: Lane, ahead: F64, out: F64 }
type Slice = Int where 0 <= it < slice_count
type Lane = Int where 0 <= it < lane_count - 1

fn cell_of(particle: Particle, track: Track) -> Cell {
  along = track.shape.distance_to(particle.spot.along) / track.shape.length * F64(slice_count)
  across = (F64(particle.spot.offset) / F64(half_width) + 1.0) / 2.0 * F64(lane_count - 1)
  (slice, lane) =
    (along.to_int_clamped(0, slice_count - 1), across.to_int_clamped(0, lane_count - 2))
  Cell { slice, lane, ahead: along - F64(slice), out: across - F64(lane) }
}

// A number for each lane of each slice.
type Grid { values: List<F64> = List.filled(slice_count * lane_count, 0.0) }

fn Cell.corners(self) -> (Int, Int) {
  (@slice * lane_count + @lane, (@slice + 1) % slice_count * lane_count + @lane)
}

fn Grid.add_particle(edit self, cell: Cell) {
  (behind, ahead) = cell.corners()
  @values[behind] += (1.0 - cell.ahead) * (1.0 - cell.out)
  @values[behind + 1] += (1.0 - cell.ahead) * cell.out
  @values[ahead] += cell.ahead * (1.0 - cell.out)
  @values[ahead + 1] += cell.ahead * cell.out
}

// This weighs the corners as add_particle does, which is why no particle pushes itself.
fn Grid.at(self, cell: Cell) -> F64 {
  (behind, ahead) = cell.corners()
  (@values[behind] * (1.0 - cell.out) + @values[behind + 1] * cell.out) * (1.0 - cell.ahead)
    + (@values[ahead] * (1.0 - cell.out) + @values[ahead + 1] * cell.out) * cell.ahead
}

fn Grid.slice_total(self, slice: Int) -> F64 {
  first = slice.floor_mod(slice_count) * lane_count
  @values[first..first + lane_count].sum()
}

// In a flat world, a long thin bunch pushes a particle outward by all the charge that's inside it,
// and inward by all that's outside, however far away that is.
fn sideways_field(charge: Grid) -> Grid {
  var field = Grid {}
  for slice in 0..slice_count {
    var surplus = -charge.slice_total(slice)
    for k in slice * lane_count..(slice + 1) * lane_count {
      field.values[k] = surplus + charge.values[k]
      surplus += 2.0 * charge.values[k]
    }
  }

  field
}

// The walls screen the charge that's far along the pipe, so only the neighboring slices count.
fn lengthways_field(charge: Grid) -> Grid {
  var field = Grid {}
  for slice in 0..slice_count {
    surplus = (charge.slice_total(slice - 1) - charge.slice_total(slice + 1)) / 2.0
    field.values[slice * lane_count..(slice + 1) * lane_count].fill(surplus)
  }

  field
}

// A fast particle is harder to turn and is pushed for less of each meter, so the repulsion matters
// most just after injection.
pub fn repel(edit beam: Beam, track: Track, stride: F64) {
  if track.knobs.crowding == 0 { return }
  var charge = Grid {}
  for particle in beam.circulating {
    if particle.is_in_ring() { charge.add_particle(cell_of(particle, track)) }
  }

  (sideways, lengthways) = (sideways_field(charge), lengthways_field(charge))
  slice_meters = track.shape.length / F64(slice_count)
  scale = F64(track.knobs.crowding) / 100.0 * stride / slice_meters
  beam.deflect(particle => {
    cell = cell_of(particle, track)
    (
      sideways.at(cell) * sideways_strength * scale / particle.speed,
      lengthways.at(cell) * lengthways_strength * scale / slice_meters,
    )
  })
}
