import cli
import io
import json
import ./drawing
import ./plan
import ./plot { Plot, PlotError }
import ./refusals { AccessError }
import ./rules
import ./style { BedArea, BedWidth, PathWidth, Spacing, Style, Swing }
import ./summary
import ./view

// Only a plan that keeps the rules is drawn, and nothing is saved until there is one.
claim before drawing.svg(drawn) { rules.are_kept(drawn) }
claim before view.svg(drawn, _) { rules.are_kept(drawn) }
claim before io.save_or_print(_, _) { plan.design returned _ }

// Designs a parterre for a courtyard, and draws its plan as SVG. Lengths are in meters.
data Options {
  // a JSON file with the boundary, entrances, trees, drains and window, or - for standard input
  plot: cli.FileOrDash,
  out: cli.File?,                               // save the SVG here instead of printing it
  path_width: PathWidth = Style {}.path_width,  // the width of the avenues and walks
  // a bed that is nowhere this wide becomes gravel
  narrowest_bed: BedWidth = Style {}.narrowest_bed,
  bed_area: BedArea?,  // cut until each bed and its share of path has about this area
  spacing: Spacing = Style {}.spacing,  // the distance between hedge plants
  swing: Swing?,  // let the axis turn this far either way about the window (default 0)
  view: Bool,  // draw the garden as it's seen from the window, in place of the plan
}

Options is cli.Cli {
  plot as "PLOT",
  out as "-o --out FILE",
  path_width as "--path-width M",
  bed_area as "--bed-area M2",
  narrowest_bed as "--narrowest-bed M",
  spacing as "--spacing M",
  swing as "--swing DEG"
}

fn Options.style(self) -> Style {
  Style {
    path_width: @path_width,
    bed_area: @bed_area,
    narrowest_bed: @narrowest_bed,
    spacing: @spacing,
    swing: @swing else Style {}.swing,
  }
}

type WouldOverwritePlot {}
type NeedsWindow { option: LogLine }

// Contents are compared and not names, since a plot that comes from standard input has no name.
fn holds(file: Path, survey: [u8]) -> Bool {
  stat = io.stat(file) else return false
  stat.kind == :file and stat.size == survey.size and io.read(file) == survey
}

// Refuses a plot that the options don't suit.
fn read_plot(options: Options) -> Plot {
  survey = io.reader_or_stdin(options.plot.path()).read_all()
  if options.out is some(out) and holds(out.path(), survey) { fail WouldOverwritePlot {} }

  plot = Plot.parse(survey)
  if plot.window is none and options.view { fail NeedsWindow { option: "--view" } }
  if plot.window is none and options.swing is not none { fail NeedsWindow { option: "--swing" } }
  plot
}

fn run(options: Options) {
  plot = read_plot(options)
  designed = plan.design(plot, options.style())
  sheet = if options.view and plot.window is some(window) {
    view.svg(designed, window)
  } else {
    drawing.svg(designed)
  }

  io.save_or_print(options.out?.path(), add => add(sheet))
  for line in summary.lines(designed) { io.print_error(line) }
}

fn main() -> u8 {
  options = cli.read<Options>("parterre") catch e { return cli.report(e) }
  run(options) catch e {
    return match e {
      json.Error(reason) => io.report(1, "parterre: {reason}")
      PlotError(reason) => io.report(1, "parterre: {reason}")
      AccessError(reason) => io.report(1, "parterre: {reason}")
      WouldOverwritePlot(_) => io.report(2, "parterre: --out names the plot's own file")
      NeedsWindow(lack) => io.report(2, "parterre: {lack.option} needs a window in the plot")
      io.Error(reason) => io.report(2, "parterre: {reason}")
    }
  }

  0
}
