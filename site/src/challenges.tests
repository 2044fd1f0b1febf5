import ./physics/machine { Machine }
import ./physics/optics { Optics }
import ./physics/track { Track }

fn as_given(challenge: Challenge) -> Track { Track.of(design_of(challenge)) }

// Each puzzle, mended in the way that its story suggests.
fn mended(puzzle: Challenge) -> Track {
  var parts = parts_of(puzzle), dials = knobs_of(puzzle)
  match puzzle {
    :three_arms => dials.focus = 1000
    :adrift => parts += some_of(:focus, 50, [4, 9, 13, 18, 22, 27, 31, 35])
    :hairpins => parts += some_of(:bend, 90, [1, 7, 14, 22, 29])
    :stragglers => dials.timing = 45
    :out_of_order => parts += some_of(:spread, 12, [12]) + some_of(:focus, 44, [15])
    :rush_hour => dials.focus = 1050
    else => panic("that's a toy")
  }

  Track(Layout.of(parts), knobs: dials)
}

fn score_of(take track: Track) -> Int {
  var machine = Machine(track)
  machine.inject()
  while not machine.is_empty() and machine.pacer.laps < 60.0 { _ = machine.step(0.8) }
  machine.score()
}

fn expect_a_fair_puzzle(puzzle: Challenge) {
  expect score_of(as_given(puzzle)) < 70
  expect score_of(mended(puzzle)) >= goal
}

test "Three arms is lost as it stands, and can be won" { expect_a_fair_puzzle(:three_arms) }
test "Adrift is lost as it stands, and can be won" { expect_a_fair_puzzle(:adrift) }
test "Hairpins is lost as it stands, and can be won" { expect_a_fair_puzzle(:hairpins) }
test "Stragglers is lost as it stands, and can be won" { expect_a_fair_puzzle(:stragglers) }
test "Out of order is lost as it stands, and can be won" { expect_a_fair_puzzle(:out_of_order) }
test "Rush hour is lost as it stands, and can be won" { expect_a_fair_puzzle(:rush_hour) }

test "the roller coaster works as it stands" { expect score_of(as_given(:roller_coaster)) >= goal }

test "the first bunch of a ring that delivers some of it has its usual score" {
  set_time_limit(2m)
  (challenge, score) =
    each((Challenge.three_arms, 55), (:stragglers, 33), (:rush_hour, 41), (:roller_coaster, 99))
  expect score_of(as_given(challenge)) == score
}

fn started(challenge: Challenge) -> Machine {
  var machine = Machine(as_given(challenge))
  machine.inject()
  machine
}

// Returns the laps that the machine has then gone since its latest injection.
fn run_until(edit machine: Machine, is_there: fn(Machine) -> Bool) -> F64 {
  while not is_there(machine) {
    expect not machine.is_empty()
    _ = machine.step(0.8)
  }

  machine.pacer.laps
}

test "Bare floor is down to 24 in its third lap, swept after lap 5.5, and empty by lap 7" {
  var machine = started(:bare_floor)
  expect 2.0 < run_until(edit machine, it => it.beam.circulating.size <= 24) < 3.0
  expect run_until(edit machine, it => it.sweep is :under_way) > 5.5
  expect run_until(edit machine, it => it.is_empty()) < 7.0
  expect machine.beam.lost == 2400
}

test "a bunch that joins Bare floor in its fifth lap, or during a sweep, gets three laps of its own" {
  (lap, is_under_way) = each((4.5, false), (5.65, true))
  var machine = started(:bare_floor)
  _ = run_until(edit machine, it => it.pacer.laps >= lap)
  expect (machine.sweep is :under_way) == is_under_way
  machine.inject()
  down_to_24 = run_until(edit machine, it => it.beam.circulating.size <= 24)
  swept = run_until(edit machine, it => it.sweep is :under_way)
  expect down_to_24 > 2.0 and 3.0 <= swept - down_to_24 < 3.02
}

test "Pinwheel is still going after 200 laps" {
  set_time_limit(3m)
  var machine = started(:pinwheel)
  _ = run_until(edit machine, it => it.pacer.laps >= 200.0)
  expect 1400 < machine.beam.circulating.size < 1600 and machine.beam.injected == 2400
}

test "it's the crowding that spoils Rush hour" {
  dials = Knobs { ..knobs_of(:rush_hour), crowding: 0 }
  expect score_of(Track(layout_of(:rush_hour), knobs: dials)) >= goal
}

test "the lamp shows what each story says" {
  expect Optics.of(as_given(:three_arms)).lamp() == :amber(:third)
  expect Optics.of(as_given(:rush_hour)).lamp() == :green
  expect Optics.of(as_given(each(Challenge.adrift, :out_of_order, :bare_floor))).lamp() == :red
  expect Optics.of(mended(:out_of_order)).lamp() == :green
  expect Optics.of(as_given(:pinwheel)) is :stable(weave) and weave.tune.is_near(2.25, 0.005)
}

// README.md gives this as an example of what the lamp can't see.
test "crowding and flaws can carry most of a bunch through a ring that's only just red" {
  set_time_limit(2m)
  dials = Knobs { ..knobs_of(:three_arms), focus: 500 }
  barely_red = Track(layout_of(:three_arms), knobs: dials)
  expect Optics.of(barely_red) is :unstable(growth) and growth.is_near(1.036, 0.001)
  expect 70 < score_of(barely_red) < goal

  // The twist helps, but it isn't the cause.
  expect score_of(Track(Layout.of(shield()), knobs: dials)) > 60
  ideal = Knobs { ..dials, crowding: 0, flaws: 0 }
  expect score_of(Track(layout_of(:three_arms), knobs: ideal)) < 20
}
