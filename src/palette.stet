// The colors that more than one picture, or a picture and its key, have to share.

pub const ink = "#3d382f"
pub const paving = "#ede3cb"
pub const gravel = "#e3d7bb"
pub const grit = "#c9ba98"
pub const hedge = "#2c4f2b"
pub const hedge_plant = "#79a854"
pub const foliage = "#4f7a3f"
pub const water = "#8fbfcc"
pub const basin_rim = "#a79c88"
pub const entrance_arrow = "#9c3d2e"
pub const ring_stone = "#c4b28c"
pub const pale_stone = "#f7f1e1"
pub const star_stone = "#cdb88e"
pub const ripple = "#c5e2e8"
pub const spray = "#f2fafb"
pub const soil = "#8a7352"
pub const wall = "#7d6b5a"
pub const iron = "#5b6066"
