// Turns, shifts and merges two-bit floor maps while they stay packed.

pub module

import ./cells
import ./geometry
import ./grid

pub type Area = geometry.Area
pub type BadArea = geometry.BadArea
pub type BadPicture = grid.BadPicture
pub type Cell = cells.Cell
pub type Coordinate = geometry.Coordinate
pub type FloorMap = grid.FloorMap
pub type Placement = geometry.Placement
pub type Turn = geometry.Turn
pub type WrongSize = grid.WrongSize
