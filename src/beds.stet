// Turns the ground that the paths leave into beds. Only the right half is traced, and the left is
// its mirror image, so twins can't differ or be dropped one at a time.
import ./axis { flip }
import ./field { Field }
import ./flowers { Flower }
import ./geometry { Bounds, Capsule, Point, Polygon, point }
import ./ground { Ground }
import ./nearby { Index }
import ./network { Path }

pub const hedge_width = 0.24

// The strip of gravel between a hedge and a path.
const verge = 0.04

// A bed's tips and necks are trimmed to where they have room for a hedge on each side.
const trim_radius = hedge_width + verge

// Every part of a hedge has to be this near a path, or nobody could clip it.
const arms_reach = 0.5

// The outline is the middle of the hedge, and runs counterclockwise. The heart is a point where the
// bed is wide enough to plant. The flower and the hedge's plants are chosen once all beds are
// known. Whether it's hidden from the window is judged last, and may differ from its twin.
pub data Bed {
  outline: Polygon,
  heart: Point,
  flower: Flower = :lavender,
  plants: List<Point> = [],
  is_hidden: Bool = false,
}

pub fn Bed.moved(self, move: fn(Point) -> Point) -> Bed {
  Bed {
    ..self,
    outline: Polygon { corners: @outline.corners.map(p => move(p)) },
    heart: move(@heart),
    plants: @plants.map(p => move(p)),
  }
}

// Returns a bed's mirror image, in an axis's frame.
pub fn Bed.twin(self) -> Bed {
  var twin = @moved(p => flip(p))
  twin.outline.corners.reverse()
  twin
}

// Returns the beds to the right of the axis. `narrowest` is the width, with its hedges, that a bed
// needs somewhere. Any that lacks it stays gravel, as does any that the paths don't lead to.
pub fn right_of_axis(ground: Ground, paths: [Path], narrowest: F64) -> List<Bed> {
  heart_room = narrowest / 2 + verge
  ways = ways_between_beds(paths)
  field = field_between(ground, ways, max(heart_room, trim_radius) + 0.15)
  index = Index.of(ways.map(way => way.bounds().grown(arms_reach)))
  var beds = List<Bed>()
  for outline in field.contours(verge + hedge_width / 2) {
    if outline.area() <= 0 { continue }
    heart = field.roomy_point(outline, heart_room) else continue
    hedge = outline.evenly_around(0.25)
    is_served = (hedge + hedge.map(p => flip(p))).all(p => {
      index.overlapping(Bounds.of([p])).any(id => ways[id].distance_to(p) <= arms_reach)
    })

    if is_served { beds.push(Bed { outline, heart }) }
  }

  beds
}

// Approaches are the only paths that can come near a bed and have no mirror image. So their images
// are kept as gravel, from which a hedge can be clipped as it can from a path.
fn ways_between_beds(paths: [Path]) -> List<Capsule> {
  images = paths.filter(path => path.kind == :approach).map(path => path.moved(p => flip(p)).shape)
  paths.map(path => path.shape) + images
}

fn field_between(ground: Ground, ways: [Capsule], reach: F64) -> Field {
  plot = ground.boundaries[0].bounds()
  bounds = Bounds {
    low: point(0, plot.low.y),
    high: point(min(plot.high.x, -plot.low.x), plot.high.y),
  }

  var field = Field(ground.boundaries, bounds, reach)
  for obstacle in ground.obstacles { field.avoid(obstacle.grown(2 * ground.clearance)) }
  for way in ways { field.avoid(way) }
  field.trim(trim_radius)
  field
}

// Returns each bed, followed by its twin.
pub fn with_twins(right: [Bed]) -> List<Bed> {
  claim result.size == 2 * right.size
  claim every i in 0..right.size {
    identical(result[2 * i], right[i]) and identical(result[2 * i + 1], right[i].twin())
  }

  var beds = List<Bed>()
  for bed in right {
    beds.push(bed)
    beds.push(bed.twin())
  }

  beds
}
