// A host, a guest system and a product version that are used together.
import json { Json }
import server/http
import ./names { Name }

pub type Axis = host | guest | product
pub Axis is Json

pub data Combination { host: Name, guest: Name, product: Name }
pub Combination is Json, http.Query

pub fn Combination.part(self, axis: Axis) -> read Name {
  match axis {
    :host => @host
    :guest => @guest
    :product => @product
  }
}

pub fn Combination.with_part(self, axis: Axis, name: Name) -> Combination {
  match axis {
    :host => Combination { ..self, host: name }
    :guest => Combination { ..self, guest: name }
    :product => Combination { ..self, product: name }
  }
}

// The combinations that have these parts. A part that's left out matches every version. A null or
// a blank is refused, so that a form's empty box can't select everything.
pub data Selection { host: Name? = none, guest: Name? = none, product: Name? = none }
pub Selection is Json { null_is_none = false }
pub Selection is http.Query { null_is_none = false }

pub fn Selection.part(self, axis: Axis) -> Name? {
  match axis {
    :host => @host
    :guest => @guest
    :product => @product
  }
}

// It takes only the spelling that's given. spellings.stet says why.
pub fn Selection.matches(self, c: Combination) -> Bool {
  claim result
    == not ((@host is some(host) and host != c.host)
      or (@guest is some(guest) and guest != c.guest)
      or (@product is some(product) and product != c.product))

  (@host is none or @host == c.host)
    and (@guest is none or @guest == c.guest)
    and (@product is none or @product == c.product)
}
