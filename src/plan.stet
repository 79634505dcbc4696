// Puts the whole design together.
import ./axis { Axis, flip }
import ./carving
import ./network { Path }
import ./plot { Plot }

pub type PathWidth = F64 where 0.6 <= it <= 5, "must be from 0.6 to 5 meters"

pub type BedArea = F64 where 4 <= it <= 10_000, "must be from 4 to 10000 square meters"

// Without a bed area, one is chosen to suit the plot.
pub data Style { path_width: PathWidth = 1, bed_area: BedArea? = none }

// Everything here is in the plot's own coordinates.
pub data Plan { plot: Plot, style: Style, axis: Axis, mirrored_area: F64, paths: List<Path> }

pub fn design(plot: Plot, style: Style) -> Plan {
  choice = axis.choose(plot)
  framed = choice.axis.frame(plot)
  access = network.from_entrances(framed, style.path_width)
  bed_area: F64 = style.bed_area else fitting_bed_area(choice.area, style.path_width)
  right = carving.carve(framed, style.path_width, bed_area)
  left = right.filter(path => not is_on_axis(path)).map(path => path.moved(p => flip(p)))
  paths = network.joined_to_first(access + right + left)
    .map(path => path.moved(p => choice.axis.to_plot(p)))
  Plan { plot, style, axis: choice.axis, mirrored_area: choice.area, paths }
}

// Beds grow with the garden, so that its pattern can still be read from a window, and with the
// paths, so that they aren't all path.
fn fitting_bed_area(mirrored_area: F64, path_width: F64) -> F64 {
  max(mirrored_area.pow(0.7) / 6, 4 + 4 * path_width * path_width)
}

fn is_on_axis(path: Path) -> Bool { path.shape.line.start.x == 0 and path.shape.line.end.x == 0 }
