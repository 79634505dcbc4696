// Plots as JSON, for the tests that run the whole program.
import ./plot { Plot, Tree }
import ./samples

// Leaves out any window and drains.
pub fn survey_of(plot: Plot) -> Text {
  corners = plot.boundary.corners.map(p => "[{p.x},{p.y}]").join(",")
  doors = plot.entrances.map(p => "[{p.x},{p.y}]").join(",")
  trees = plot.trees.map(t => "\{\"at\":[{t.center.x},{t.center.y}],\"radius\":{t.radius}}")
  "\{\"boundary\":[{corners}],\"entrances\":[{doors}],\"trees\":[{trees.join(",")}]}"
}

// The door is in the middle of the first wall.
pub fn plain_yard(width: F64, height: F64, take trees: List<Tree> = []) -> Text {
  survey_of(samples.rectangle(width, height, trees))
}

// Returns the plot with a window at this place.
pub fn with_window(plot: Str, at: Str) -> Text {
  plot.replace(`"entrances"`, "\"window\":\{\"at\":{at}},\"entrances\"")
}

pub fn with_drains(plot: Str, drains: Str) -> Text {
  plot.replace(`"entrances"`, "\"drains\":[{drains}],\"entrances\"")
}

pub const yard = plain_yard(12, 16)

// A court of 10 by 20 m, from which a gap of 0.5 m leads on to a larger one.
pub const courts_with_gap = `{"boundary":[[0,0],[10,0],[10,3],[10.4,3],[10.4,-8],[34,-8],[34,8],`
  + `[10.4,8],[10.4,3.5],[10,3.5],[10,20],[0,20]],"entrances":[[5,0]]}`

// A forecourt, with a gate of 0.9 m to a garden of 12 by 16 m.
pub const gated_garden = `{"boundary":[[0,0],[5.55,0],[5.55,-1],[2,-1],[2,-9],[10,-9],[10,-1],`
  + `[6.45,-1],[6.45,0],[12,0],[12,16],[0,16]],"entrances":[[2,-5]]}`

// A yard of 20 by 12 m, whose door is at the end of a passage that is 2 m wide and 6 m long.
pub const yard_down_passage =
  `{"boundary":[[0,0],[9,0],[9,-6],[11,-6],[11,0],[20,0],[20,12],[0,12]],`
    + `"entrances":[[10,-6]]}`
