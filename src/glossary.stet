// Other names for versions, such as "vSphere 8" for "ESXi 8".
import json { Json }
import ./combination { Axis }
import ./names { Name }

pub data Alias is Json { axis: Axis, alias: Name, version: Name }
