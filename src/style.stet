// The options that shape a design, with their ranges and defaults.
import ./network { narrowest_path }

// The bed area that gives the plainest pattern.
pub const largest_bed_area = 10_000.0

const least_bed_width = 0.5

pub type PathWidth = F64 where narrowest_path <= it <= 5, "must be from 0.6 to 5 meters"
pub type BedArea = F64 where 4 <= it <= largest_bed_area, "must be from 4 to 10000 square meters"
pub type BedWidth = F64 where least_bed_width <= it <= 5, "must be from 0.5 to 5 meters"
pub type Spacing = F64 where 0.15 <= it <= 0.6, "must be from 0.15 to 0.6 meters"
pub type Swing = F64 where 0 <= it <= 60, "must be from 0 to 60 degrees"

// Without a bed area, one is chosen to suit the plot.
pub data Style {
  path_width: PathWidth = 1,
  bed_area: BedArea? = none,
  narrowest_bed: BedWidth = 0.9,
  spacing: Spacing = 0.25,
  swing: Swing = 0,
}

// Returns the same style, with the narrowest paths and beds that may be asked for.
pub fn Style.at_smallest_widths(self) -> Style {
  Style { ..self, path_width: narrowest_path, narrowest_bed: least_bed_width }
}
