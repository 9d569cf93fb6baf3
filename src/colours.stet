// The colours of a sketch. Nothing depends on colour alone, so it prints in black and white.

pub const paper = "#fff"
pub const ink = "#111"
pub const sea = "#eef7fb"
pub const land = "#eadcae"
pub const shore = "#7d6f42"
pub const island_name = "#4d4220"
pub const margin = "#f3c4bd"
pub const reef = "#dd8377"
pub const current = "#0a6b5c"

// style.html gives a card's warnings and marks these two as well.
pub const danger = "#a01c10"
pub const mark = "#14508c"
