// Puts the whole design together.
import ./axis { Axis, Choice, flip }
import ./beds { Bed }
import ./carving
import ./doors
import ./drains
import ./flowers
import ./geometry { Capsule, Polygon, disc, distance }
import ./ground { Ground }
import ./hedges
import ./inspection
import ./network { Path }
import ./plot { Plot }
import ./reach
import ./rules
import ./sight
import ./style { Style, Swing, largest_bed_area }
import ./refusals

// Without a bed area, the beds cover at least this share of what the plainest pattern's do.
const least_share = 0.4

// A bed area that leaves too little planted is raised by this factor. It's small, so that no motif
// is passed over.
const bed_growth = 1.25

// Everything here is in the plot's own coordinates. Each bed at an even position is followed by its
// twin.
pub data Plan {
  plot: Plot,
  style: Style,
  axis: Axis,
  mirrored_area: F64,
  area_without_window: F64? = none,  // what would be mirrored then, if there is a window
  cut_off_area: F64 = 0,
  paths: List<Path>,
  beds: List<Bed>,
  beds_lost_to_drains: Int = 0,  // with their twins
}

pub fn design(plot: Plot, style: Style) -> Plan {
  claim if succeeds { inspection.first_fault(result) is none }
  claim if succeeds { rules.are_kept(result) }
  claim if succeeds {
    identical(result.plot, plot) and identical(result.style, style)
  }

  whole = whole_site(plot, style.path_width)
  site = site_in(plot, whole, style)
  Site { choice, cut_off_area, .. } = site
  Layout { paths, beds: bare, graveled } = site.layout(style)
  area_without_window: F64? = if plot.window is none {
    none
  } else {
    site_in(Plot { ..plot, window: none }, whole, style).choice.area
  }

  right = planted_beds(bare, style)
  placed = beds.with_twins(right).map(bed => bed.moved(p => choice.axis.to_plot(p)))
  plan = Plan {
    plot,
    style,
    axis: choice.axis,
    mirrored_area: choice.area,
    area_without_window,
    cut_off_area,
    paths: paths.map(path => path.moved(p => choice.axis.to_plot(p))),
    beds: placed.map(bed => Bed { ..bed, is_hidden: sight.is_hidden(bed, plot) }),
    beds_lost_to_drains: 2 * graveled.size,
  }

  if inspection.first_fault(plan) is some(fault) { panic("the plan breaks a rule: {fault.name}") }
  plan
}

// Whether there would be a bed with the narrowest paths and beds, and the rest of this style.
pub fn has_bed_at_smallest_widths(plot: Plot, style: Style) -> Bool {
  smallest = style.at_smallest_widths()
  whole = whole_site(plot, smallest.path_width) catch refusals.AccessError(_) { return false }
  not site_in(plot, whole, smallest).layout(smallest).beds.is_empty()
}

// Returns the first bed of each pair of twins.
pub fn Plan.one_side(self) -> List<Bed> { List.filled_by(@beds.size / 2, pair => @beds[2 * pair]) }

// The plot without its cut-off ground, and the paths from its entrances, in the chosen axis's
// frame.
type Site { choice: Choice, framed: Plot, access: List<Path>, cut_off_area: F64 }

// Returns the whole plot, with the axis that it would have without a window. The paths from the
// entrances are always laid for that axis, so that a window can't change where they lead.
fn whole_site(plot: Plot, path_width: F64) -> Site {
  choice = axis.choose(plot)
  access = doors.paths_from(plot, choice.axis, path_width)
  Site { choice, framed: choice.axis.frame(plot), access, cut_off_area: 0 }
}

// The whole plot's axis is tried first, and is kept if nothing is then cut off.
fn site_in(plot: Plot, whole: Site, style: Style) -> Site {
  frame = whole.choice.axis
  first = if plot.window is none { whole.choice } else { best_axis(plot, [], style.swing) }
  found = reach.of(whole.framed, whole.access, style.path_width, first.axis.in_frame_of(frame))
    else return if plot.window is none { whole } else { whole.turned_to(first, plot, 0) }

  reached = Plot { ..plot, boundary: found.outline.moved(p => frame.to_plot(p)) }
  glades = found.glades.map(glade => glade.moved(p => frame.to_plot(p)))
  whole.turned_to(best_axis(reached, glades, style.swing), reached, found.cut_off_area)
}

// The paths are moved and not laid again, since in another frame they could reach other ground.
fn Site.turned_to(self, choice: Choice, reached: Plot, cut_off_area: F64) -> Site {
  Site {
    choice,
    framed: choice.axis.frame(reached),
    access: @access.map(path => path.moved(p => choice.axis.to_frame(@choice.axis.to_plot(p)))),
    cut_off_area,
  }
}

fn best_axis(plot: Plot, glades: [Polygon], swing: Swing) -> Choice {
  match plot.window {
    some(window) => axis.through(window, swing.to_radians(), plot, glades)
    none => axis.choose(plot, glades)
  }
}

// All the paths, and the beds that they leave to the right of the axis, in the axis's frame. Those
// that drain covers take are kept apart, in `graveled`.
type Layout { paths: List<Path>, beds: List<Bed>, graveled: List<Bed> = [] }

// Returns the area of the beds and their twins.
fn Layout.covered(self) -> F64 { 2 * @beds.sum(bed => bed.outline.area()) }

fn Layout.covered_without_drains(self) -> F64 {
  @covered() + 2 * @graveled.sum(bed => bed.outline.area())
}

fn Site.layout(self, style: Style) -> Layout {
  match style.bed_area {
    some(bed_area) => lay_out(@framed, @access, style, bed_area)
    none => fitting_layout(@framed, @access, style, @choice.area)
  }
}

fn lay_out(framed: Plot, access: [Path], style: Style, bed_area: F64) -> Layout {
  // A window's axis may run along the edge of the site, or miss it altogether.
  bounds = framed.boundary.bounds()
  if min(bounds.high.x, -bounds.low.x) < style.path_width / 2 {
    return Layout { paths: access, beds: [] }
  }

  right = carving.carve(framed, style.path_width, bed_area)
  left = right.filter(path => not is_on_axis(path)).map(path => path.moved(p => flip(p)))
  paths = network.joined_to_first(access + right + left)
  ground = Ground.mirrored(framed, style.path_width)
  traced = beds.right_of_axis(ground, paths, style.narrowest_bed)
  (clear, graveled) = drains.sort_out(traced, framed.drains)
  Layout { paths, beds: clear, graveled }
}

// Starts with beds that suit the plot, and makes them larger until enough of it is planted.
fn fitting_layout(framed: Plot, access: [Path], style: Style, mirrored_area: F64) -> Layout {
  // It covers 40% of the site, or 40% of what the plainest pattern does, or it is that pattern.
  spec plain = lay_out(framed, access, style, 10_000)
  claim if result.covered() < 0.4 * framed.boundary.area()
      and result.covered() < 0.4 * plain.covered() {
    identical(result, plain)
  }

  var bed_area = fitting_bed_area(mirrored_area, style.path_width)
  var layout = lay_out(framed, access, style, bed_area)

  // No pattern covers more than the whole site, which saves tracing most large ones twice.
  if layout.covered() >= least_share * framed.boundary.area() { return layout }

  plainest = lay_out(framed, access, style, largest_bed_area)
  while falls_short(layout, plainest) {
    bed_area *= bed_growth
    if bed_area >= largest_bed_area { return plainest }
    layout = lay_out(framed, access, style, bed_area)
  }

  layout
}

// One drain cover can take half of the plainest pattern. That mustn't let a pattern pass which
// would otherwise be too fine, so they're compared without the covers too.
fn falls_short(layout: Layout, plainest: Layout) -> Bool {
  layout.covered() < least_share * plainest.covered()
    or layout.covered_without_drains() < least_share * plainest.covered_without_drains()
}

// Only the right half is planted, so that twins get the same planting.
fn planted_beds(take right: List<Bed>, style: Style) -> List<Bed> {
  chosen = flowers.alternate(right.map(bed => bed.outline), style.path_width)
  for i, edit bed in right { bed.flower = chosen[i] }
  hedges.set_out(edit right, style.spacing)
  right
}

// Beds grow with the garden, so that its pattern can still be read from a window, and with the
// paths, so that they aren't all path.
fn fitting_bed_area(mirrored_area: F64, path_width: F64) -> F64 {
  max(mirrored_area.pow(0.7) / 6, 4 + 4 * path_width * path_width)
}

fn is_on_axis(path: Path) -> Bool { path.shape.line.start.x == 0 and path.shape.line.end.x == 0 }
