// The open logbook, which takes the place of the tools and the knobs.
import ../archive
import ../logbook/flashback { Flashback }
import ../logbook/logbook { Record }
import ../logbook/words
import ../readings { Readings }
import ../workshop
import ./status { Status }

pub view OpenLogbook(record: Record, shown: Flashback) {
  <section class="logbook">
    <select aria-label="Run" value={archive.run_position} on.change={archive.choose_run(value)}>
      for position, choice in reverse archive.records {
        <option value={position}>{label_of(choice)}</option>
      }
    </select>
    <p class="summary">"{words.outcome(record.outcome)}. {words.worst_lap(record.run)}"</p>
  </section>
  <div class="rewind">
    <input
      type="range"
      aria-label="Lap"
      aria-valuetext={words.laps(shown.entry)}
      autofocus
      min="0"
      max={record.run.entries.size - 1}
      value={archive.entry_position}
      on.input={archive.choose_entry(value)}
    />
  </div>
  <p class="events">{words.events(shown.entry)}</p>
  <Status magnets={shown.track} ring={shown.optics} now={Readings.at(shown.entry)}/>
  <p class="settings">
    for setting in words.settings(shown.track.knobs) { <span>{setting}</span> }
  </p>
}

fn label_of(record: Record) -> Text {
  best = if archive.is_best(workshop.challenge, record) { " (best)" } else { "" }
  "Run {record.number}: {words.outcome(record.outcome)}{best}"
}
