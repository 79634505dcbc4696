// Says why a plot gets no paths, and whether a narrower path would help.
import ./approaches
import ./courts
import ./ground { Ground }
import ./network { narrowest_path }
import ./plot { Plot }
import ./ways { Ways }

// A position is in the plot's list of entrances, from 0. Only the text numbers them from 1.
pub type Hindrance =
  | no_room
  | blocked(position: Int)
  | narrow(position: Int)
  | apart(position: Int)  // It can't be joined to the first.

pub fn Hindrance.position(self) -> Int? {
  match self {
    :no_room => none
    :blocked(position) | :narrow(position) | :apart(position) => position
  }
}

pub Hindrance is Shown {
  fn text(self) -> LogLine {
    match self {
      :no_room => "the plot has no room for a path"
      :blocked(position) => "entrance {position + 1} is blocked by a tree or a wall"
      :narrow(position) => "the way in from entrance {position + 1} is narrower than 0.6 m"
      :apart(position) => "no path fits between entrance 1 and entrance {position + 1}"
    }
  }
}

// The path is too wide if the narrowest would get past this hindrance, whatever others there are.
pub data AccessError { hindrance: Hindrance, is_path_too_wide: Bool }

pub AccessError is Shown {
  fn text(self) -> LogLine {
    if @is_path_too_wide { "{@hindrance}; try a smaller --path-width" } else { "{@hindrance}" }
  }
}

pub fn explained(plot: Plot, hindrance: Hindrance) -> AccessError {
  is_path_too_wide = match hindrance {
    :no_room => not Ground.whole(plot, narrowest_path).walks().is_empty()
    :blocked(position) => narrowest_path_gets_in(plot, position)
    :narrow(_) => false
    :apart(position) => narrowest_path_joins(plot, position)
  }

  AccessError { hindrance, is_path_too_wide }
}

fn narrowest_path_gets_in(plot: Plot, position: Int) -> Bool {
  walks = Ground.whole(plot, narrowest_path).walks()
  _ = approaches.shortest(plot, walks, position, narrowest_path) catch Hindrance(_) { return false }
  true
}

// Every longer approach is laid, since those join whatever fewer of them would.
fn narrowest_path_joins(plot: Plot, position: Int) -> Bool {
  nearest = Ways.to_nearest_walks(plot, narrowest_path) catch Hindrance(_) { return false }
  groups = nearest.with_longer(courts.ways_to_each(courts.leads(plot, nearest))).groups()
  groups.of_entrances[position] == groups.of_entrances[0]
}
