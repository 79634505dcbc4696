// Lays the paths from the entrances, so that doors which lead to the same court alone are never
// refused together.
import ./approaches
import ./axis { Axis }
import ./courts
import ./geometry { Point, Segment }
import ./ground { Ground }
import ./network { Kind, Path }
import ./plot { Plot }
import ./refusals { AccessError, Hindrance }

// Returns the paths in the frame of the plot's axis. The doors help to choose that, and a way that
// only just fits may be found in one frame and missed in another. So before a plot is refused, each
// door is tried with the axis that it would have alone.
pub fn paths_from(plot: Plot, frame: Axis, width: F64) -> List<Path> {
  from_entrances(frame.frame(plot), width) catch refusal {
    named = match refusal.hindrance {
      :no_room => 1
      :blocked(entrance) | :narrow(entrance) | :cut_off(entrance) => entrance
    }

    from_each_alone(plot, plot.entrances[named - 1], frame, width) else fail refusal
  }
}

// Returns none unless each door's paths are joined to those of the one that was refused. That goes
// first, since it's the likeliest to be refused again.
fn from_each_alone(plot: Plot, refused: Point, frame: Axis, width: F64) -> List<Path>? {
  if plot.entrances.size == 1 { return none }
  first = try from_alone(plot, refused, frame, width)
  var others = List<Path>()
  for entrance in plot.entrances.filter(entrance => entrance != refused) {
    paths = try from_alone(plot, entrance, frame, width)
    if not network.are_joined((copy first) + paths) { return none }
    others.append(paths)
  }

  first + others
}

fn from_alone(plot: Plot, entrance: Point, frame: Axis, width: F64) -> List<Path>? {
  alone = Plot { ..plot, entrances: [entrance] }
  own = axis.choose(alone).axis
  paths = from_entrances(own.frame(alone), width) catch AccessError(_) { return none }
  paths.map(path => path.moved(p => frame.to_frame(own.to_plot(p))))
}

// Returns an approach for each entrance, in order, and then the walk along the walls that joins
// them. That walk goes right around the room, so it reaches whatever any other route could. Any
// longer approaches come last.
pub fn from_entrances(plot: Plot, width: F64) -> List<Path> {
  paths = approaches_and_walks(plot, width) catch hindrance {
    fail refusals.explained(plot, hindrance)
  }

  if first_apart(plot, paths) is some(i) { fail refusals.explained(plot, :cut_off(i + 1)) }
  network.joined_to_first(paths)
}

// Returns the position of the first entrance that isn't joined to entrance 1. The paths begin with
// an approach for each.
fn first_apart(plot: Plot, paths: [Path]) -> Int? {
  groups = network.joined_groups(paths)
  groups[..plot.entrances.size].find_where(group => group != groups[0])
}

// The paths begin with an approach for each entrance, and may not all be joined.
pub fn approaches_and_walks(plot: Plot, width: F64) -> List<Path> {
  walks = Ground.whole(plot, width).walks()
  if walks.is_empty() { fail Hindrance.no_room }

  firsts = List.filled_by(plot.entrances.size, i => approaches.shortest(plot, walks, i, width))
  paths = all_along(firsts, :approach, width) + all_along(walks, :walk, width)
  largest_first = courts.largest_first(plot, walks, width)
  leads = firsts.map(first => courts.lead_of(plot, largest_first, first, width))

  // A longer approach may cut through beds, so the others are only laid if they're needed.
  fewest = paths + all_along(courts.ways_to_largest_court(leads, paths), :approach, width)
  if first_apart(plot, fewest) is none { return fewest }
  paths + all_along(leads.filter_map(lead => lead.longer), :approach, width)
}

fn all_along(lines: [Segment], kind: Kind, width: F64) -> List<Path> {
  lines.map(line => Path.along(line, kind, width))
}
