// Expands strips, fans and quadrilaterals into plain triangle lists.

pub module

import ./faces

pub type Topology = faces.Topology
pub type ColorCorner = faces.ColorCorner
