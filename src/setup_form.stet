// The form in which customers type their setup. It needs no script.
import markup
import server/http
import ./combination { Axis, Selection }
import ./editions { Edition }
import ./names { Name }
import ./rows

// What was typed, which may be blank or too long for a name.
pub data Fields is http.Query { host: Text = "", guest: Text = "", product: Text = "" }

pub data TooLong {}

// A blank field is left out.
pub fn Fields.selection(self) -> Selection {
  Selection { host: name_in(@host), guest: name_in(@guest), product: name_in(@product) }
}

fn name_in(field: Text) -> Name? {
  if not names.shows_anything(field) { return none }
  Name.of(field) else fail TooLong {}
}

pub table label_of(axis: Axis) -> Str {
  :host    => "Host"
  :guest   => "Guest system"
  :product => "Product version"
}

pub fn render(edition: Edition, typed: Fields = Fields {}) -> Html {
  """
    <form action="/find" method="get">
    {field_for(edition, :host, typed.host)}
    {field_for(edition, :guest, typed.guest)}
    {field_for(edition, :product, typed.product)}
    <button type="submit">Find</button>
    <p>Fill in all three to check a setup, or fewer to see what goes with them.</p>
    </form>
    """
}

fn field_for(edition: Edition, axis: Axis, typed: Str) -> Html {
  var choices = List<Html>()
  for name in suggestions(edition, axis) { choices.push("<option value=\"{name}\"></option>") }
  """
    <div><label for="{axis.name}">{label_of(axis)}</label>
    <input type="text" id="{axis.name}" name="{axis.name}" list="{axis.name}s" value="{typed}">
    <datalist id="{axis.name}s">{choices}</datalist></div>
    """
}

fn suggestions(edition: Edition, axis: Axis) -> List<Name> {
  var versions = Set<Name>()
  rows.add_names(edit versions, edition.rows, axis)
  aliases = edition.aliases.filter(entry => entry.axis == axis and versions.has(entry.version))
  names.in_order(versions.keys() + aliases.map(entry => entry.alias))
}
