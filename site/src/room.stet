// The sizes of the room and the things in it, in the picture's units. The ceiling is at y = 0.

pub const width = 900.0
pub const height = 800.0
pub const floor = 770.0

// The height from which every weight is thrown.
pub const throwing_line = 655.0

pub const weight_radius = 17.0
pub const cup_radius = 38.0

// How far above a cup's mouth the middle of its weight sits.
pub const weight_lift = 9.0
