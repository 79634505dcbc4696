// Puts the whole design together.
import ./axis { Axis }
import ./network { Path }
import ./plot { Plot }

pub type PathWidth = F64 where 0.6 <= it <= 5, "must be from 0.6 to 5 meters"

pub data Style { path_width: PathWidth = 1 }

// Everything here is in the plot's own coordinates.
pub data Plan { plot: Plot, style: Style, axis: Axis, mirrored_area: F64, paths: List<Path> }

pub fn design(plot: Plot, style: Style) -> Plan {
  choice = axis.choose(plot)
  paths = network.from_entrances(plot, style.path_width)
  Plan { plot, style, axis: choice.axis, mirrored_area: choice.area, paths }
}
