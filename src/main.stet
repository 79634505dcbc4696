import cli
import io
import json
import ./drawing
import ./geometry { touching }
import ./hedges
import ./plan { Plan }
import ./plot { Plot, PlotError }
import ./refusals { AccessError }
import ./rules
import ./style { BedArea, BedWidth, PathWidth, Spacing, Style, Swing }
import ./view

// Less cut-off ground than this isn't reported, in square meters.
const least_reported_area = 5.0

// A window is reported if its axis mirrors less than this share of what could be without it.
const least_unreported_share = 0.75

// Only a plan that keeps the rules is drawn, and nothing is saved until there is one.
claim before drawing.svg(drawn) { rules.are_kept(drawn) }
claim before view.svg(drawn, _) { rules.are_kept(drawn) }
claim before io.save_or_print(_, _) { plan.design returned _ }

// Designs a parterre for a courtyard, and draws its plan as SVG. Lengths are in meters.
data Options {
  // a JSON file with the boundary, entrances, trees, drains and window, or - for standard input
  plot: cli.FileOrDash,
  out: cli.File?,                               // save the SVG here instead of printing it
  path_width: PathWidth = Style {}.path_width,  // the width of the avenues and walks
  // a bed that is nowhere this wide becomes gravel
  narrowest_bed: BedWidth = Style {}.narrowest_bed,
  bed_area: BedArea?,  // cut until each bed and its share of path has about this area
  spacing: Spacing = Style {}.spacing,  // the distance between hedge plants
  swing: Swing?,  // let the axis turn this far either way about the window (default 0)
  view: Bool,  // draw the garden as it's seen from the window, in place of the plan
}

Options is cli.Cli {
  plot as "PLOT",
  out as "-o --out FILE",
  path_width as "--path-width M",
  bed_area as "--bed-area M2",
  narrowest_bed as "--narrowest-bed M",
  spacing as "--spacing M",
  swing as "--swing DEG"
}

type WouldOverwritePlot {}
type NeedsWindow { option: LogLine }

// Contents are compared and not names, since a plot that comes from standard input has no name.
fn holds(file: Path, survey: [u8]) -> Bool {
  stat = io.stat(file) else return false
  stat.kind == :file and stat.size == survey.size and io.read(file) == survey
}

fn run(options: Options) {
  survey = io.reader_or_stdin(options.plot.path()).read_all()
  if options.out is some(out) and holds(out.path(), survey) { fail WouldOverwritePlot {} }

  plot = Plot.parse(survey)
  if plot.window is none and options.view { fail NeedsWindow { option: "--view" } }
  if plot.window is none and options.swing is not none { fail NeedsWindow { option: "--swing" } }

  designed = plan.design(plot, Style {
    path_width: options.path_width,
    bed_area: options.bed_area,
    narrowest_bed: options.narrowest_bed,
    spacing: options.spacing,
    swing: options.swing else Style {}.swing,
  })

  sheet = if options.view and plot.window is some(window) {
    view.svg(designed, window)
  } else {
    drawing.svg(designed)
  }

  io.save_or_print(options.out?.path(), add => add(sheet))
  plants = hedges.schedule(designed.beds).plants
  io.print_error("{designed.beds.size} beds, {plants} hedge plants")
  if designed.cut_off_area >= least_reported_area - touching {
    io.print_error(
      "No path reaches about {designed.cut_off_area.to_fixed(0)} m² of the plot. "
        + "A path needs a gap wider than --path-width."
    )
  }

  if designed.beds.is_empty() {
    advice = if plan.has_bed_at_smallest_widths(plot, designed.style) {
      " Try a smaller --path-width or --narrowest-bed."
    } else {
      ""
    }

    io.print_error("No bed fits where the paths reach.{advice}")
  }

  report_on_window(designed)
  if designed.beds_lost_to_drains > 0 {
    io.print_error("Beds left as gravel for drain covers: {designed.beds_lost_to_drains}.")
  }
}

fn report_on_window(designed: Plan) {
  if designed.area_without_window is some(most)
      and designed.mirrored_area < least_unreported_share * most - touching {
    io.print_error(
      "The window's axis mirrors {designed.mirrored_area.to_fixed(0)} m². "
        + "Without the window, {most.to_fixed(0)} m² could be mirrored."
    )
  }

  hidden = designed.beds.count(bed => bed.is_hidden)
  if hidden > 0 {
    io.print_error("Hidden from the window: {hidden} of {designed.beds.size} beds.")
  }
}

fn main() -> u8 {
  options = cli.read<Options>("parterre") catch e { return cli.report(e) }
  run(options) catch e {
    return match e {
      json.Error(reason) => io.report(1, "parterre: {reason}")
      PlotError(reason) => io.report(1, "parterre: {reason}")
      AccessError(reason) => io.report(1, "parterre: {reason}")
      WouldOverwritePlot(_) => io.report(2, "parterre: --out names the plot's own file")
      NeedsWindow(lack) => io.report(2, "parterre: {lack.option} needs a window in the plot")
      io.Error(reason) => io.report(2, "parterre: {reason}")
    }
  }

  0
}
