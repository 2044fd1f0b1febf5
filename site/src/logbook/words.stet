// What the logbook says about a run.
import ./logbook { Outcome }
import ./run { Run }

pub fn outcome(ending: Outcome) -> Text {
  match ending {
    :under_way => "Under way"
    :stopped => "Stopped"
    :finished(score) => "Scored {score}%"
  }
}

pub fn worst_lap(kept: Run) -> Text {
  if kept.worst_losses == 0 { return "No particles were lost." }
  "The worst lap was lap {kept.worst_lap}, which lost {kept.worst_losses.with_commas()}."
}
