// The approaches and walks that may join the entrances, before it's known whether they do.
import ./approaches
import ./geometry { Segment }
import ./ground { Ground }
import ./network { Kind, Path }
import ./plot { Plot }
import ./refusals { Hindrance }

// The walk along the walls goes right around the room, so it reaches whatever any other route
// could.
pub type Ways {
  pub readonly width: F64,
  pub readonly shortest: List<Segment>,  // the approach from each entrance, by its position
  pub readonly walks: List<Segment>,
  longer: List<Segment> = [],  // approaches that lead on to other courts
}

// Returns all of the plot's walks, and an approach from each entrance to the nearest.
pub fn Ways.to_nearest_walks(plot: Plot, width: F64) -> Ways {
  walks = Ground.whole(plot, width).walks()
  if walks.is_empty() { fail Hindrance.no_room }

  shortest = List.filled_by(plot.entrances.size, i => approaches.shortest(plot, walks, i, width))
  Ways { width, shortest, walks }
}

pub fn Ways.with_longer(self, take longer: List<Segment>) -> Ways { Ways { ..self, longer } }

// Whatever leads to each other has the same number. Both lists go by position.
pub data Groups { of_entrances: List<Size>, of_walks: List<Size> }

// Returns the position of the first entrance that isn't joined to the one that is listed first.
pub fn Groups.first_apart(self) -> Int? {
  @of_entrances.find_where(group => group != @of_entrances[0])
}

pub fn Ways.groups(self) -> Groups {
  all = network.joined_groups(@paths())
  Groups { of_entrances: all[..@shortest.size], of_walks: all[@shortest.size..][..@walks.size] }
}

// Returns the paths that can be reached from the first entrance.
pub fn Ways.reached_paths(self) -> List<Path> { network.joined_to_first(@paths()) }

fn Ways.paths(self) -> List<Path> {
  @along(@shortest, :approach) + @along(@walks, :walk) + @along(@longer, :approach)
}

fn Ways.along(self, lines: [Segment], kind: Kind) -> List<Path> {
  lines.map(line => Path.along(line, kind, @width))
}
