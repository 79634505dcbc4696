import cli
import io
import json
import ./axis
import ./plot { Plot, PlotError }

// Designs a parterre for a courtyard.
data Options {
  // a JSON file with the boundary, entrances and trees, or - for standard input
  plot: cli.FileOrDash,
}

Options is cli.Cli { plot as "PLOT" }

fn run(options: Options) {
  plot = Plot.parse(io.reader_or_stdin(options.plot.path()).read_all())
  Console.print("{axis.choose(plot).area.to_fixed(0)} m² can be mirrored")
}

fn main() -> u8 {
  options = cli.read<Options>("parterre") catch e { return cli.report(e) }
  run(options) catch e {
    return match e {
      json.Error(reason) => io.report(1, "parterre: {reason}")
      PlotError(reason) => io.report(1, "parterre: {reason}")
      io.Error(reason) => io.report(2, "parterre: {reason}")
    }
  }

  0
}
