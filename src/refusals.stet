// Says why a plot gets no paths, and whether a narrower path would help.
import ./approaches
import ./doors
import ./ground { Ground }
import ./network { narrowest_path }
import ./plot { Plot }

// Entrances are numbered from 1. One that is cut off can't be joined to the first.
pub type Hindrance = no_room | blocked(Int) | narrow(Int) | cut_off(Int)

pub Hindrance is Shown {
  fn text(self) -> LogLine {
    match self {
      :no_room => "the plot has no room for a path"
      :blocked(entrance) => "entrance {entrance} is blocked by a tree or a wall"
      :narrow(entrance) => "the way in from entrance {entrance} is narrower than 0.6 m"
      :cut_off(entrance) => "no path fits between entrance 1 and entrance {entrance}"
    }
  }
}

// The path is too wide if the narrowest would get past this hindrance, whatever others there are.
pub data AccessError { hindrance: Hindrance, is_path_too_wide: Bool }

pub AccessError is Shown {
  fn text(self) -> LogLine {
    if @is_path_too_wide { "{@hindrance}; try a smaller --path-width" } else { "{@hindrance}" }
  }
}

pub fn explained(plot: Plot, hindrance: Hindrance) -> AccessError {
  is_path_too_wide = match hindrance {
    :no_room => not Ground.whole(plot, narrowest_path).walks().is_empty()
    :blocked(entrance) => narrowest_path_gets_in(plot, entrance - 1)
    :narrow(_) => false
    :cut_off(entrance) => narrowest_path_joins(plot, entrance - 1)
  }

  AccessError { hindrance, is_path_too_wide }
}

// Whether the narrowest path would give the entrance at this position a way in.
fn narrowest_path_gets_in(plot: Plot, entrance: Int) -> Bool {
  walks = Ground.whole(plot, narrowest_path).walks()
  _ = approaches.shortest(plot, walks, entrance, narrowest_path) catch Hindrance(_) { return false }
  true
}

// Whether the narrowest path would join the entrance at this position to the first.
fn narrowest_path_joins(plot: Plot, entrance: Int) -> Bool {
  paths = doors.approaches_and_walks(plot, narrowest_path) catch Hindrance(_) { return false }
  groups = network.joined_groups(paths)
  groups[entrance] == groups[0]
}
