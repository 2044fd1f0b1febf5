// A ring with its knobs. That's all that a visitor makes, and so it's what a challenge gives, what
// Undo brings back and what the logbook records.
import ./knobs { Knobs }
import ./layout { Layout }

pub data Design { layout: Layout, knobs: Knobs = Knobs {} }
