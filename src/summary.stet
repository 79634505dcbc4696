// Words what the owner is told about a finished plan.
import ./geometry { touching }
import ./hedges
import ./plan { Plan }

// Less cut-off ground than this isn't reported, in square meters.
const least_reported_area = 5.0

// A window is reported if its axis mirrors less than this share of what could be without it.
const least_unreported_share = 0.75

// Returns the counts, and then each note that applies.
pub fn lines(designed: Plan) -> List<Text> {
  notes = [
    cut_off_note(designed),
    no_bed_note(designed),
    window_note(designed),
    hidden_note(designed),
    drains_note(designed),
  ]
  [counts(designed)] + notes.filter_map(note => note)
}

fn counts(designed: Plan) -> Text {
  "{designed.beds.size} beds, {hedges.schedule(designed.beds).plants} hedge plants"
}

fn cut_off_note(designed: Plan) -> Text? {
  if designed.cut_off_area < least_reported_area - touching { return none }
  "No path reaches about {designed.cut_off_area.to_fixed(0)} m² of the plot. "
    + "A path needs a gap wider than --path-width."
}

fn no_bed_note(designed: Plan) -> Text? {
  if not designed.beds.is_empty() { return none }
  would_help = plan.has_bed_at_smallest_widths(designed.plot, designed.style)
  advice = if would_help { " Try a smaller --path-width or --narrowest-bed." } else { "" }
  "No bed fits where the paths reach.{advice}"
}

fn window_note(designed: Plan) -> Text? {
  most = try designed.area_without_window
  if designed.mirrored_area >= least_unreported_share * most - touching { return none }
  "The window's axis mirrors {designed.mirrored_area.to_fixed(0)} m². "
    + "Without the window, {most.to_fixed(0)} m² could be mirrored."
}

fn hidden_note(designed: Plan) -> Text? {
  hidden = designed.beds.count(bed => bed.is_hidden)
  if hidden == 0 { return none }
  "Hidden from the window: {hidden} of {designed.beds.size} beds."
}

fn drains_note(designed: Plan) -> Text? {
  if designed.beds_lost_to_drains == 0 { return none }
  "Beds left as gravel for drain covers: {designed.beds_lost_to_drains}."
}
