// The open logbook, which takes the place of the tools and the knobs.
import ../archive
import ../logbook/chart { Chart, flag_height, height, width }
import ../logbook/flashback { Flashback }
import ../logbook/logbook { Record }
import ../logbook/words
import ../readings { Readings }
import ../workshop
import ./status { Status }

pub view OpenLogbook(record: Record, shown: Flashback) {
  <section class="logbook" id="logbook" on.mount={Window.scroll_into_view("logbook")}>
    <select aria-label="Run" value={archive.run_position} on.change={archive.choose_run(value)}>
      for position, choice in reverse archive.records {
        <option value={position}>{label_of(choice)}</option>
      }
    </select>
    <p class="summary">"{words.outcome(record.outcome)}. {words.worst_lap(record.run)}"</p>
    if archive.plot is some(plot) {
      <Plot plot={plot} first_laps={words.laps(record.run.entries[0])}/>
    }
  </section>
  <div class="rewind">
    <input
      type="range"
      aria-label="Lap"
      aria-valuetext={words.laps(shown.entry)}
      autofocus
      min="0"
      max={record.run.entries.size - 1}
      value={archive.entry_position}
      on.input={archive.choose_entry(value)}
    />
  </div>
  <p class="events">{words.events(shown.entry)}</p>
  <Status track={shown.track} optics={shown.optics} now={Readings.at(shown.entry)}/>
  <p class="settings">
    for setting in words.settings(shown.track.knobs) { <span>{setting}</span> }
  </p>
}

view Plot(plot: Chart, first_laps: Str) {
  <svg
    class="chart"
    viewBox="0 0 {width} {height}"
    preserveAspectRatio="none"
    role="img"
    aria-label="A chart of each lap's losses, and of the number circulating"
  >
    for position, column in plot.columns key position {
      if position == archive.entry_position {
        <rect class="chosen" x={column.left} width={plot.column_width} height={height}/>
      }
      <rect
        class="loss"
        class.pooled={column.is_pooled}
        x={column.left + plot.column_width * 0.1}
        y={height - column.bar_height}
        width={plot.column_width * 0.8}
        height={column.bar_height}
      />
      if column.has_flag {
        <path
          class="flag"
          d="M{column.left + plot.column_width / 2.0} {flag_height}V1l5 2.5l-5 2.5"
        />
      }
    }
    <polyline class="previous" points={points_of(plot.previous_line)}/>
    <polyline class="circulating" points={points_of(plot.line)}/>
  </svg>
  <p class="legend">
    <span>{first_laps.lower_ascii()}</span>
    <span class="lost">"▮ Losses"</span>
    <span class="circulating">"━ Circulating"</span>
    if not plot.previous_line.is_empty() { <span>"┅ Run before"</span> }
    <span>"lap {plot.last_lap}"</span>
  </p>
}

fn points_of(line: [(F64, F64)]) -> Text {
  line.map(((x, y)) => "{x.to_fixed(1)},{y.to_fixed(1)}").join(" ")
}

fn label_of(record: Record) -> Text {
  best = if archive.is_best(workshop.challenge, record) { " (best)" } else { "" }
  "Run {record.number}: {words.outcome(record.outcome)}{best}"
}
