// Lays the paths from the entrances, so that doors which lead to the same court alone are never
// refused together.
import ./axis { Axis }
import ./geometry { Point }
import ./network { AccessError, Path }
import ./plot { Plot }

// Returns the paths in the frame of the plot's axis. The doors help to choose that, and a way that
// only just fits may be found in one frame and missed in another. So before a plot is refused, each
// door is tried with the axis that it would have alone.
pub fn paths_from(plot: Plot, frame: Axis, width: F64) -> List<Path> {
  network.from_entrances(frame.frame(plot), width) catch refusal {
    named = match refusal.hindrance {
      :no_room => 1
      :blocked(entrance) | :narrow(entrance) | :cut_off(entrance) => entrance
    }

    from_each_alone(plot, plot.entrances[named - 1], frame, width) else fail refusal
  }
}

// Returns none unless each door's paths are joined to those of the one that was refused. That goes
// first, since it's the likeliest to be refused again.
fn from_each_alone(plot: Plot, refused: Point, frame: Axis, width: F64) -> List<Path>? {
  if plot.entrances.size == 1 { return none }
  first = try from_alone(plot, refused, frame, width)
  var others = List<Path>()
  for entrance in plot.entrances.filter(entrance => entrance != refused) {
    paths = try from_alone(plot, entrance, frame, width)
    if not network.are_joined((copy first) + paths) { return none }
    others.append(paths)
  }

  first + others
}

fn from_alone(plot: Plot, entrance: Point, frame: Axis, width: F64) -> List<Path>? {
  alone = Plot { ..plot, entrances: [entrance] }
  own = axis.choose(alone).axis
  paths = network.from_entrances(own.frame(alone), width) catch AccessError(_) { return none }
  paths.map(path => path.moved(p => frame.to_frame(own.to_plot(p))))
}
