// Where a path has room to run. A line that is clipped to that room always ends on one of its
// walks, which is what joins the paths up.
import ./axis { flip }
import ./geometry { Capsule, Point, Polygon, Segment, Span, spans_without, touching }
import ./nearby { Index }
import ./plot { Plot }

// Lines stop this much short, so that rounding can't leave a path on a tree.
const clip_slack = 0.0001

// A walk lies this far inside the room, so that rounding can't clip it away.
const walk_slack = 0.001

// The room is what's inside every boundary, and at least `clearance` from all walls and trees.
pub type Ground {
  pub readonly boundaries: List<Polygon>,
  pub readonly obstacles: List<Capsule>,
  pub readonly clearance: F64,
  index: Index,
}

fn Ground.new(take boundaries: List<Polygon>, trees: [Capsule], clearance: F64) -> Ground {
  walls = boundaries.flat_map(boundary => boundary.edges()).map(line => Capsule { line, radius: 0 })
  obstacles = walls + trees
  index = Index.of(obstacles.map(obstacle => obstacle.bounds().grown(clearance + clip_slack)))
  Ground { boundaries, obstacles, clearance, index }
}

pub fn Ground.whole(plot: Plot, path_width: F64) -> Ground {
  Ground([plot.boundary], plot.trees.map(tree => tree.disc()), path_width / 2)
}

// The ground whose mirror image has room too. The plot has to be in its axis's frame.
pub fn Ground.mirrored(plot: Plot, path_width: F64) -> Ground {
  image = Polygon { corners: plot.boundary.corners.reversed().map(p => flip(p)) }
  trees = plot.trees.map(tree => tree.disc())
  tree_images = plot.trees.map(tree => tree.moved(p => flip(p)).disc())
  Ground([plot.boundary, image], trees + tree_images, path_width / 2)
}

fn Ground.encloses(self, p: Point) -> Bool { @boundaries.all(boundary => boundary.contains(p)) }

// Returns how far it is from p to the nearest wall or tree, which is at most 0 if p is outside.
pub fn Ground.room_at(self, p: Point) -> F64 {
  if not @encloses(p) { return 0 }
  @obstacles.map(obstacle => obstacle.distance_to(p)).min_by(gap => gap)
    else panic("there are walls")
}

// Returns the pieces of the line that have room.
pub fn Ground.clip(self, line: Segment) -> List<Segment> {
  if line.length() < walk_slack { return [] }
  var spans: List<Span> = [Span { low: 0, high: 1 }]
  for id in @index.overlapping(line.bounds()) {
    if @obstacles[id].grown(@clearance + clip_slack).covers(line) is some(hole) {
      spans = spans_without(spans, hole)
    }
  }

  spans
    .map(span => Segment { start: line.at(span.low), end: line.at(span.high) })
    .filter(piece => piece.length() >= walk_slack and @encloses(piece.at(0.5)))
}

// Returns the edge of the room, in no order: the lines along the walls and around the trees.
pub fn Ground.walks(self) -> List<Segment> {
  @obstacles.flat_map(obstacle => {
    kept_off = obstacle.grown(@clearance + walk_slack)

    // Each wall ends where the next one starts, so one circle for each rounds every corner.
    outline = kept_off.sides() + Polygon.around(kept_off.line.start, kept_off.radius).edges()
    outline.flat_map(line => @clip(line))
  })
}

// Returns lines that close every gap of up to this width, from a wall or a tree's center to
// another. A gap needs no line of its own if something else is nearer to its middle, since the
// narrower gaps on each side of that are closed.
pub fn Ground.gaps(self, widest: F64) -> List<Segment> {
  var gaps = List<Segment>()
  for i, first in @obstacles {
    near = @index.overlapping(first.bounds().grown(widest))
    for j in near.filter(id => id > i) {
      link = first.line.link(@obstacles[j].line)
      gap = link.length() - first.radius - @obstacles[j].radius
      if gap > widest or link.length() <= touching { continue }
      middle = link.at((first.radius + gap / 2) / link.length())

      // Where a tree overlaps a wall, the gap has no middle.
      is_on_wall = first.radius == 0 and gap < 0
      if is_on_wall or near.all(id => @obstacles[id].distance_to(middle) >= gap / 2 - touching) {
        gaps.push(link)
      }
    }
  }

  gaps
}
