// How many times longer than today's a plan's mean trip may be, in the tests and the scripts.

// README.md promises these four. A grid's holds for its longest trip too.
pub const grid = 1.5
pub const town = 1.5
pub const building = 2.0
pub const halls = 1.5

// What a grid's bound comes to at 10 by 10, in edges.
pub const smallest_grid_mean = 10.0
pub const smallest_grid_longest = 27

// With its spokes in and out by turns, a wheel's mean trip would grow by half, and its longest
// would double.
pub const wheel = 1.6
pub const wheel_longest = 4.0

// A path stays two-way, and a one-way ring doubles the mean trip, whatever the plan.
pub const path = 1.0
pub const ring = 2.0

// A hall that's a ring, or a floor that's a single corridor, has one lane, which forces detours.
pub const row_of_rings = 2.5
pub const corridor_floors = 5.0

// This one isn't against today's trips, but against a plan that sends each ring the short way.
pub const rings_against_short_way = 1.25
