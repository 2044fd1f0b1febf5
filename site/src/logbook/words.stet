// What the logbook says about a run and its laps.
import ../physics/knobs { Knobs, percentage_of }
import ./logbook { Outcome }
import ./run { Entry, Flag, Run }

pub fn outcome(ending: Outcome) -> Text {
  match ending {
    :under_way => "Under way"
    :stopped => "Stopped"
    :finished(score) => "Scored {score}%"
  }
}

pub fn worst_lap(kept: Run) -> Text {
  if kept.worst_losses == 0 { return "No particles were lost." }
  "The worst lap was lap {kept.worst_lap}, which lost {kept.worst_losses.with_commas()}."
}

pub fn laps(entry: Entry) -> Text {
  if entry.is_pooled { "Laps 1 to {entry.lap}" } else { "Lap {entry.lap}" }
}

pub fn events(entry: Entry) -> Text {
  count: Text = if entry.losses == 0 { "none" } else { entry.losses.with_commas() }
  var told = "{laps(entry)} lost {count}."
  for flag in Flag.all {
    if entry.flags.has(flag) { told.add(" {flag.words}") }
  }

  told
}

pub fn settings(dials: Knobs) -> List<Text> {
  [
    "Focus {percentage_of(dials.focus)}",
    "Timing {dials.timing}%",
    "Crowding {dials.crowding}%",
    "Flaws {dials.flaws}%",
  ]
}
