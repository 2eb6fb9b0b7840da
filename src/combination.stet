// A host, a guest system and a product version that are used together.
import json { Json }
import server/http
import ./names { Name }

pub type Axis = host | guest | product
pub Axis is Json

pub data Combination { host: Name, guest: Name, product: Name }
pub Combination is Json, http.Query

pub fn Combination.part(self, axis: Axis) -> read Name {
  match axis {
    :host => @host
    :guest => @guest
    :product => @product
  }
}

pub fn Combination.with_part(self, axis: Axis, name: Name) -> Combination {
  match axis {
    :host => Combination { ..self, host: name }
    :guest => Combination { ..self, guest: name }
    :product => Combination { ..self, product: name }
  }
}
