// Lays a pattern of paths and beds on a site, and chooses the beds' size if that isn't given.
import ./axis { flip }
import ./beds { Bed }
import ./carving
import ./drains
import ./ground { Ground }
import ./network { Path }
import ./plot { Plot }
import ./site { Site }
import ./style { Style, largest_bed_area }

// Without a bed area, the beds cover at least this share of what the plainest pattern's do.
const least_share = 0.4

// A bed area that leaves too little planted is raised by this factor. It's small, so that no motif
// is passed over.
const bed_growth = 1.25

// All the paths, and the beds that they leave to the right of the axis, in the axis's frame. Those
// that drain covers take are kept apart, in `graveled`.
pub data Layout { paths: List<Path>, beds: List<Bed>, graveled: List<Bed> = [] }

// Returns the area of the beds and their twins.
fn Layout.covered(self) -> F64 { 2 * @beds.sum(bed => bed.outline.area()) }

fn Layout.covered_without_drains(self) -> F64 {
  @covered() + 2 * @graveled.sum(bed => bed.outline.area())
}

pub fn of(site: Site, style: Style) -> Layout {
  match style.bed_area {
    some(bed_area) => lay_out(site.framed, site.access, style, bed_area)
    none => fitting_layout(site.framed, site.access, style, site.choice.area)
  }
}

fn lay_out(framed: Plot, access: [Path], style: Style, bed_area: F64) -> Layout {
  // A window's axis may run along the edge of the site, or miss it altogether.
  bounds = framed.boundary.bounds()
  if min(bounds.high.x, -bounds.low.x) < style.path_width / 2 {
    return Layout { paths: access, beds: [] }
  }

  right = carving.carve(framed, style.path_width, bed_area)
  left = right.filter(path => not is_on_axis(path)).map(path => path.moved(p => flip(p)))
  paths = network.joined_to_first(access + right + left)
  ground = Ground.mirrored(framed, style.path_width)
  traced = beds.right_of_axis(ground, paths, style.narrowest_bed)
  (clear, graveled) = drains.sort_out(traced, framed.drains)
  Layout { paths, beds: clear, graveled }
}

// Starts with beds that suit the plot, and makes them larger until enough of it is planted.
fn fitting_layout(framed: Plot, access: [Path], style: Style, mirrored_area: F64) -> Layout {
  // It covers 40% of the site, or 40% of what the plainest pattern does, or it is that pattern.
  spec plain = lay_out(framed, access, style, 10_000)
  claim if result.covered() < 0.4 * framed.boundary.area()
      and result.covered() < 0.4 * plain.covered() {
    identical(result, plain)
  }

  var bed_area = fitting_bed_area(mirrored_area, style.path_width)
  var layout = lay_out(framed, access, style, bed_area)

  // No pattern covers more than the whole site, which saves tracing most large ones twice.
  if layout.covered() >= least_share * framed.boundary.area() { return layout }

  plainest = lay_out(framed, access, style, largest_bed_area)
  while falls_short(layout, plainest) {
    bed_area *= bed_growth
    if bed_area >= largest_bed_area { return plainest }
    layout = lay_out(framed, access, style, bed_area)
  }

  layout
}

// One drain cover can take half of the plainest pattern. That mustn't let a pattern pass which
// would otherwise be too fine, so they're compared without the covers too.
fn falls_short(layout: Layout, plainest: Layout) -> Bool {
  layout.covered() < least_share * plainest.covered()
    or layout.covered_without_drains() < least_share * plainest.covered_without_drains()
}

// Beds grow with the garden, so that its pattern can still be read from a window, and with the
// paths, so that they aren't all path.
fn fitting_bed_area(mirrored_area: F64, path_width: F64) -> F64 {
  max(mirrored_area.pow(0.7) / 6, 4 + 4 * path_width * path_width)
}

fn is_on_axis(path: Path) -> Bool { path.shape.line.start.x == 0 and path.shape.line.end.x == 0 }
