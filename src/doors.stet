// Lays the paths that join the entrances. These are tried in order, until one joins them all:
//
// 1. Each entrance leads to its nearest walk, and some lead on to the largest court.
// 2. Each entrance leads on to the court that it would if it were the only one.
// 3. Each entrance's paths are laid by themselves, with the axis that it would have alone.
import ./axis { Axis }
import ./courts
import ./geometry { Point }
import ./network { Path }
import ./plot { Plot }
import ./refusals { Hindrance }
import ./ways { Ways }

// Returns the paths in the frame of `common`, which is the axis that all the entrances chose.
pub fn paths_from(plot: Plot, common: Axis, width: F64) -> List<Path> {
  framed = common.frame(plot)
  all_together(framed, width) catch hindrance {
    each_alone(plot, hindrance, common, width) else fail refusals.explained(framed, hindrance)
  }
}

// The first two tries. A longer approach may cut through beds, so the fewest come first.
fn all_together(plot: Plot, width: F64) -> List<Path> {
  nearest = Ways.to_nearest_walks(plot, width)
  leads = courts.leads(plot, nearest)

  fewest = nearest.with_longer(courts.ways_to_largest(leads, nearest))
  if fewest.groups().first_apart() is none { return fewest.reached_paths() }

  most = nearest.with_longer(courts.ways_to_each(leads))
  if most.groups().first_apart() is some(position) { fail Hindrance.apart(position) }
  most.reached_paths()
}

// The last try. A way that only just fits may be found in one axis's frame and missed in another,
// and entrances that lead to the same court alone must never be refused together.
fn each_alone(plot: Plot, hindrance: Hindrance, common: Axis, width: F64) -> List<Path>? {
  if plot.entrances.size == 1 { return none }

  // The entrance that was hindered goes first, since it's the likeliest to be hindered again.
  hindered = plot.entrances[hindrance.position() else 0]
  first = try from_only(plot, hindered, common, width)
  var others = List<Path>()
  for entrance in plot.entrances.filter(entrance => entrance != hindered) {
    paths = try from_only(plot, entrance, common, width)
    if not network.are_joined((copy first) + paths) { return none }
    others.append(paths)
  }

  first + others
}

fn from_only(plot: Plot, entrance: Point, common: Axis, width: F64) -> List<Path>? {
  alone = Plot { ..plot, entrances: [entrance] }
  own = axis.choose(alone).axis
  paths = all_together(own.frame(alone), width) catch Hindrance(_) { return none }
  paths.map(path => path.moved(p => common.to_frame(own.to_plot(p))))
}
