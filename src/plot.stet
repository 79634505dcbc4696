// The courtyard as the owner surveyed it, read from JSON and checked.
import json { Json }
import ./geometry { Circle, Point, Polygon, Segment, distance, point, touching }

// An entrance or a window may be measured this far from its wall, and is moved onto it.
const wall_tolerance = 0.3

// Corners that are closer than this count as the same place.
const shortest_wall = 0.01

type Coordinate = F64 where -200 <= it <= 200, "must be from -200 to 200 meters"
type Radius = F64 where 0 < it <= 200, "must be above 0, and at most 200 meters"
type DrainRadius = F64 where 0 < it <= 2, "must be above 0, and at most 2 meters"
type EyeHeight = F64 where 2 <= it <= 30, "must be from 2 to 30 meters"
type Position = (Coordinate, Coordinate)

data SurveyedTree { at: Position, radius: Radius }
data SurveyedDrain { at: Position, radius: DrainRadius = 0.3 }
data SurveyedWindow { at: Position, height: EyeHeight = 4.5 }

data Survey is Json {
  boundary: List<Position>,
  entrances: List<Position>,
  trees: List<SurveyedTree> = [],
  drains: List<SurveyedDrain> = [],
  window: SurveyedWindow? = none,
}

// The radius covers the trunk and the roots that no path or bed may disturb.
pub type Tree = Circle

// A round drain cover. It can be walked on, but not planted.
pub type Drain = Circle

// The window is on its wall, which has the plot to its left. The height is the eye's.
pub data Window { at: Point, wall: Segment, height: F64 }

pub fn Window.moved(self, move: fn(Point) -> Point) -> Window {
  Window { ..self, at: move(@at), wall: Segment { start: move(@wall.start), end: move(@wall.end) } }
}

// The boundary runs counterclockwise and doesn't touch itself, and the entrances are on it.
pub data Plot {
  boundary: Polygon,
  entrances: List<Point>,
  trees: List<Tree>,
  drains: List<Drain> = [],
  window: Window? = none,
}

// Walls, entrances, trees and drains are numbered from 1, in the order of the file.
pub type PlotError =
  | too_few_corners
  | empty_wall(Int)
  | walls_meet(Int, Int)
  | no_entrance
  | entrance_off_wall(Int)
  | tree_outside(Int)
  | drain_outside(Int)
  | window_off_wall

pub PlotError is Shown {
  fn text(self) -> LogLine {
    match self {
      :too_few_corners => "the boundary needs at least three corners"
      :empty_wall(wall) => "wall {wall} starts and ends at the same corner"
      :walls_meet(first, second) => "walls {first} and {second} cross or overlap"
      :no_entrance => "the plot needs at least one entrance"
      :entrance_off_wall(entrance) => "entrance {entrance} isn't on the boundary"
      :tree_outside(tree) => "tree {tree} is outside the boundary"
      :drain_outside(drain) => "drain {drain} is outside the boundary"
      :window_off_wall => "the window isn't on the boundary"
    }
  }
}

pub fn Plot.parse(text: [u8]) -> Plot {
  survey = json.decode_strict<Survey>(text)
  as_listed = outline_through(survey.boundary.map(((x, y)) => point(x, y)))
  boundary = if as_listed.area() < 0 {
    Polygon { corners: as_listed.corners.reversed() }
  } else {
    as_listed
  }

  if survey.entrances.is_empty() { fail PlotError.no_entrance }

  var entrances = List<Point>(), trees = List<Tree>(), drains = List<Drain>()
  for i, (x, y) in survey.entrances {
    on_wall = boundary.nearest(point(x, y))
    if distance(on_wall, point(x, y)) > wall_tolerance + touching {
      fail PlotError.entrance_off_wall(i + 1)
    }

    entrances.push(on_wall)
  }

  for i, tree in survey.trees {
    center = point(tree.at.0, tree.at.1)
    if boundary.depth(center) < -tree.radius - touching { fail PlotError.tree_outside(i + 1) }
    trees.push(Tree { center, radius: tree.radius })
  }

  for i, drain in survey.drains {
    center = point(drain.at.0, drain.at.1)
    if boundary.depth(center) < -touching { fail PlotError.drain_outside(i + 1) }
    drains.push(Drain { center, radius: drain.radius })
  }

  Plot {
    boundary,
    entrances,
    trees,
    drains,
    window: survey.window.map(window => window_in(as_listed, window)),
  }
}

// Of walls that are equally near, the first in the file is the window's.
fn window_in(as_listed: Polygon, window: SurveyedWindow) -> Window {
  measured = point(window.at.0, window.at.1)
  gap = distance(as_listed.nearest(measured), measured)
  if gap > wall_tolerance + touching { fail PlotError.window_off_wall }

  var wall = as_listed.edges().first_where(edge => edge.distance_to(measured) <= gap + touching)
    else panic("some wall is the nearest")
  if as_listed.area() < 0 { wall = Segment { start: wall.end, end: wall.start } }
  Window { at: wall.nearest(measured), wall, height: window.height }
}

// The outline keeps the order of the file, so it may run either way.
fn outline_through(take corners: List<Point>) -> Polygon {
  // Some people close the outline by repeating its first corner.
  if corners.size > 1 and corners.first() == corners.last() { _ = corners.pop() }
  if corners.size < 3 { fail PlotError.too_few_corners }

  outline = Polygon { corners }
  check_walls(outline)
  outline
}

fn check_walls(boundary: Polygon) {
  walls = boundary.edges()
  if walls.find_where(wall => wall.length() < shortest_wall - touching) is some(i) {
    fail PlotError.empty_wall(i + 1)
  }

  for j, second in walls {
    for i, first in walls[..j] {
      // Neighbors share a corner, so only their other ends have to stay clear.
      gap = if j == i + 1 {
        min(first.distance_to(second.end), second.distance_to(first.start))
      } else if i == 0 and j == walls.size - 1 {
        min(first.distance_to(second.start), second.distance_to(first.end))
      } else {
        first.gap(second)
      }

      if gap < shortest_wall / 2 - touching { fail PlotError.walls_meet(i + 1, j + 1) }
    }
  }
}
