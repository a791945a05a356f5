// Finds the separate tables in a loose grid of cells.

pub module

import ./core/bounds
import ./core/cell

pub type Cell = cell.Cell
pub type Position = bounds.Position
pub type Bounds = bounds.Bounds
pub type Orientation = bounds.Orientation
