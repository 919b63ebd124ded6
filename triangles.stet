// Expands strips, fans and quadrilaterals into plain triangle lists.

pub module

import ./faces
import ./indices

pub type Topology = faces.Topology
pub type ColorCorner = faces.ColorCorner
pub type Width = indices.Width
pub type Indices = indices.Indices
