// The open logbook, which takes the place of the tools and the knobs.
import ../archive
import ../logbook/logbook { Record }
import ../logbook/words
import ../workshop

pub view OpenLogbook(record: Record) {
  <section class="logbook">
    <select aria-label="Run" value={record.number} on.change={archive.choose_run(value)}>
      for choice in reverse archive.records {
        <option value={choice.number}>{label_of(choice)}</option>
      }
    </select>
    <p class="summary">"{words.outcome(record.outcome)}. {words.worst_lap(record.run)}"</p>
  </section>
}

fn label_of(record: Record) -> Text {
  best = if archive.is_best(workshop.challenge, record) { " (best)" } else { "" }
  "Run {record.number}: {words.outcome(record.outcome)}{best}"
}
