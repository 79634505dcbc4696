// Cuts the right half of the mirrored ground with paths and clearings. Everything here is in the
// axis's frame.
import ./axis { flip }
import ./cell { Cell }
import ./geometry { Point, Polygon, Segment, disc, distance, point }
import ./ground { Ground }
import ./network { Kind, Path }
import ./plot { Plot, Tree }

// An alley's width, as a fraction of an avenue's.
const alley_fraction = 0.6

const across = point(1, 0)
const along = point(0, 1)

// How a cell is cut.
type Motif =
  | whole     // not at all
  | halves    // across its longer side
  | diagonal  // from corner to corner
  | star      // from a clearing to each corner
  | rondel    // around a circular bed, and from there to each side
  | cross     // into quarters, around a clearing

// `beds` is how many beds the cell has the area for, and `stretch` is its length over its width.
fn motif(beds: F64, stretch: F64) -> Motif {
  if beds < 1.6 { return :whole }
  if stretch > 1.8 { return :halves }
  if beds < 3 {
    :diagonal
  } else if beds < 5.5 {
    :star
  } else if beds < 10 {
    :rondel
  } else {
    :cross
  }
}

type Carver {
  ground: Ground,
  bare_ground: Ground,     // the same without its trees
  rim: List<Segment>,      // the edge of the bare ground
  trees: List<Tree>,       // each one's center or its image's, whichever is on the right
  entrances: List<Point>,  // the same
  width: F64,
  bed_area: F64,
  center: Point = point(0, 0),
  paths: List<Path> = [],
}

// Returns the paths that are on the axis or to its right.
pub fn carve(plot: Plot, width: F64, bed_area: F64) -> List<Path> {
  bare_ground = Ground.mirrored(Plot { ..plot, trees: [] }, width)
  var carver = Carver {
    ground: Ground.mirrored(plot, width),
    bare_ground,
    rim: bare_ground.walks(),
    trees: plot.trees.map(tree => tree.moved(p => on_right(p))),
    entrances: plot.entrances.map(entrance => on_right(entrance)),
    width,
    bed_area,
  }

  bounds = plot.boundary.bounds()
  right_half = Cell.around([
    point(0, bounds.low.y),
    point(bounds.high.x, bounds.low.y),
    bounds.high,
    point(0, bounds.high.y),
  ]) else panic("the axis runs through the plot")
  for walk in carver.ground.walks() {
    if right_half.clip(walk) is some(line) { carver.paths.push(Path.along(line, :walk, width)) }
  }

  carver.lay(Segment { start: point(0, bounds.low.y), end: point(0, bounds.high.y) }, :avenue)
  if carver.fitted(right_half) is some(half) { carver.cut_from_center(half) }
  carver.paths
}

fn on_right(p: Point) -> Point {
  if p.x < 0 { flip(p) } else { p }
}

// Lays the cross avenue and the central clearing, and carves the two quarters.
fn Carver.cut_from_center(edit self, half: Cell) {
  @center = point(0, @lined_up(half, along))
  @lay_rays(half, @center, [across], :avenue)
  @lay_clearing(@center, 0.85 * @width + 0.105 * half.area().sqrt())
  for quarter in half.sectors(@center, [across, -across]) { @cut(quarter) }
}

fn Carver.cut(edit self, rough: Cell) {
  cell = @fitted(rough) else return
  beds = cell.area() / @bed_area
  extent = cell.bounds().extent()
  corners = cell.main_corners()
  middle = cell.centroid()
  depth = cell.outline.depth(middle)

  // A tree near the middle becomes the hub, and its ring serves as the clearing.
  hub_tree = @trees
    .filter(tree => cell.outline.depth(tree.center) > depth / 2)
    .min_by(tree => distance(tree.center, middle))?.center
  hub = hub_tree else middle
  kind: Kind = if beds > 20 { :avenue } else { :alley }
  match motif(beds, max(extent.x, extent.y) / min(extent.x, extent.y)) {
    :whole => @reach_trees(cell)
    :halves => {
      (long, short) = if extent.x > extent.y { (across, along) } else { (along, across) }
      through = long * @lined_up(cell, long) + short * middle.dot(short)
      for part in @divide(cell, through, [short, -short], kind) { @cut(part) }
    }
    :diagonal => {
      toward = @diagonal(corners)
      for part in @divide(
        cell,
        toward.at(0.5),
        [toward.end - toward.start, toward.start - toward.end],
        :alley,
      ) {
        @reach_trees(part)
      }
    }
    :rondel if hub_tree is none and @island(cell) is none => @lay_rondel(cell, middle, depth * 0.6)
    :star | :rondel => {
      spokes = if corners.contains(hub) {
        corners.corners.map(corner => corner - hub)
      } else {
        compass()
      }

      @lay_clearing(hub, 0.55 * @width + 0.15 * depth)
      for part in @divide(cell, hub, spokes, :alley) { @reach_trees(part) }
    }
    :cross => {
      crossing = hub_tree else point(@lined_up(cell, across), @lined_up(cell, along))
      inside = if cell.outline.depth(crossing) > depth / 2 { crossing } else { middle }
      @lay_clearing(inside, 0.6 * @width + 0.14 * depth)
      for part in @divide(cell, inside, compass(), kind) { @cut(part) }
    }
  }
}

fn compass() -> List<Point> { [across, along, -across, -along] }

// Shrinks the cell onto the mirrored ground that it holds, so that its pattern is centered on that.
fn Carver.fitted(self, cell: Cell) -> Cell? {
  var points = cell.outline.corners.filter(corner => @bare_ground.room_at(corner) >= @width / 2)
  for edge in @rim {
    if cell.clip(edge) is some(inside) { points.extend([inside.start, inside.end]) }
  }

  Cell.around(points)
}

// Returns how far in this direction to cut the cell. That's its middle, unless a tree in it or an
// entrance beside it is near enough to line the cut up with.
fn Carver.lined_up(self, cell: Cell, direction: Point) -> F64 {
  middle = cell.centroid().dot(direction)
  leeway = 0.14 * cell.bounds().extent().dot(direction)
  landmarks = @trees.map(tree => tree.center).filter(p => cell.outline.depth(p) > -@width / 2)
    + @entrances.filter(p => cell.outline.depth(p) > -3 * @width)
  landmarks
      .map(p => p.dot(direction))
      .filter(at => (at - middle).abs() < leeway)
      .min_by(at => (at - middle).abs())
    else middle
}

// Returns the line across a cell that points away from the garden's center.
fn Carver.diagonal(self, main_corners: Polygon) -> Segment {
  corners = main_corners.corners
  first = corners.find_min_by(corner => distance(corner, @center)) else panic("a cell has corners")
  end = if corners.size == 4 {
    corners[(first + 2) % 4]
  } else {
    main_corners.edge((first + 1) % 3).at(0.5)
  }

  Segment { start: corners[first], end }
}

fn Carver.lay_rondel(edit self, cell: Cell, center: Point, radius: F64) {
  for edge in Polygon.around(center, radius).edges() { @lay(edge, :alley) }
  spokes = cell.main_corners().edges().map(side => side.at(0.5) - center)
  for spoke in spokes {
    direction = spoke.normalize() else continue
    @lay_rays(cell, center + direction * radius, [direction], :alley)
  }
}

// Returns the center of a tree whose ring doesn't reach the cell's edge.
fn Carver.island(self, cell: Cell) -> Point? {
  @trees.first_where(tree => cell.outline.depth(tree.center) > tree.radius + @width / 2)?.center
}

// Cuts through any tree that would otherwise be an island in a bed.
fn Carver.reach_trees(edit self, cell: Cell) {
  island = @island(cell) else return
  extent = cell.bounds().extent()
  short = if extent.x < extent.y { across } else { along }
  for part in @divide(cell, island, [short, -short], :alley) { @reach_trees(part) }
}

// Lays paths from the hub to the cell's edge, and returns the pieces between them.
fn Carver.divide(edit self, cell: Cell, hub: Point, directions: [Point], kind: Kind) -> List<Cell> {
  @lay_rays(cell, hub, directions, kind)
  cell.sectors(hub, directions)
}

fn Carver.lay_rays(edit self, cell: Cell, from: Point, directions: [Point], kind: Kind) {
  for direction in directions {
    if cell.ray(from, direction) is some(line) { @lay(line, kind) }
  }
}

fn Carver.lay(edit self, line: Segment, kind: Kind) {
  width = if kind == :alley { @width * alley_fraction } else { @width }
  for piece in @ground.clip(line) { @paths.push(Path.along(piece, kind, width)) }
}

// A clearing is left out if it would reach a wall, a tree or another clearing.
fn Carver.lay_clearing(edit self, center: Point, radius: F64) {
  is_taken = @paths.any(path => path.kind == :clearing and path.shape.distance_to(center) < radius)
  if not is_taken and @ground.room_at(center) > radius + 0.01 {
    @paths.push(Path { kind: :clearing, shape: disc(center, radius) })
  }
}
