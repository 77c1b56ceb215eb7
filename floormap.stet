// Turns, shifts and merges two-bit floor maps while they stay packed.

pub module

import ./geometry

pub type Area = geometry.Area
pub type BadArea = geometry.BadArea
pub type Coordinate = geometry.Coordinate
pub type Placement = geometry.Placement
pub type Turn = geometry.Turn
