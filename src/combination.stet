// The three parts of a setup.
import json { Json }

pub type Axis = host | guest | product
pub Axis is Json
