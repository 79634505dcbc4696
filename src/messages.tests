// What the program tells the owner. The words are written out here, apart from the code's own.

pub const no_room = "the plot has no room for a path"
pub const blocked = "entrance 1 is blocked by a tree or a wall"
pub const apart = "no path fits between entrance 1 and entrance 2"
pub const smaller_path = "; try a smaller --path-width"

pub fn too_narrow(number: Int) -> Text {
  "the way in from entrance {number} is narrower than 0.6 m"
}

pub const over_plot = "--out names the plot's own file"

pub fn needs_window(option: Str) -> Text { "{option} needs a window in the plot" }

pub fn cut_off(area: Int) -> Text {
  "No path reaches about {area} m² of the plot. A path needs a gap wider than --path-width."
}

pub const no_bed = "No bed fits where the paths reach."
pub const smaller_widths = " Try a smaller --path-width or --narrowest-bed."

pub fn window_cost(mirrored: Int, without: Int) -> Text {
  "The window's axis mirrors {mirrored} m². Without the window, {without} m² could be mirrored."
}

pub fn hidden(beds: Int, total: Int) -> Text { "Hidden from the window: {beds} of {total} beds." }

pub fn graveled(beds: Int) -> Text { "Beds left as gravel for drain covers: {beds}." }
