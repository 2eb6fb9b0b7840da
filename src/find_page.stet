// The page that answers the form, in words.
import markup
import ./checks { Alternative, Verdict }
import ./combination { Axis, Combination, Selection }
import ./editions { Edition, Editions }
import ./glossary
import ./options
import ./ranges { Ranges }
import ./rows { Row }
import ./setup_form { Fields }
import ./table_page

// Returns the status and the page. There's none before the first edition.
pub fn render(editions: Editions, fields: Fields) -> (u16, Html)? {
  latest = try editions.latest()
  var html: Html = """
    {table_page.top("Find your setup")}
    <p>{table_page.title_of(editions.latest_number(), latest)}. <a href="/">Back to the table</a></p>
    {setup_form.render(latest, fields)}
    """

  typed = fields.selection() catch setup_form.TooLong(_) {
    html.add("<h2>That name is too long</h2><p>A name has 100 bytes at most.</p></html>")
    return (400, html)
  }

  if typed is Selection { host: some(host), guest: some(guest), product: some(product) } {
    verdict = try checks.verdict_on(editions, Combination { host, guest, product })
    html.add("{remarks_on(latest, typed, verdict.unknown)}{describe_verdict(verdict)}")
  } else {
    found = try options.options_for(editions, typed)
    html.add("{remarks_on(latest, typed, found.unknown)}")
    add_matches(edit html, found.rows, editions)
  }

  html.add("</html>")
  (200, html)
}

// Says what each alias was read as, and which names are unknown.
fn remarks_on(latest: Edition, typed: Selection, unknown: [Axis]) -> List<Html> {
  var lines = List<Html>()
  for axis in Axis.all {
    name = typed.part(axis) else continue
    kind = setup_form.label_of(axis).lower_ascii()
    if glossary.version_for(latest.aliases, axis, name) is some(version) {
      lines.push("<p>The {kind} “{name}” was read as {version}.</p>")
    } else if unknown.has(axis) {
      lines.push("<p>The table doesn't know the {kind} “{name}”.</p>")
    }
  }

  lines
}

fn add_matches(edit html: Html, found: [Row], editions: Editions) {
  if found.is_empty() { return html.add("<h2>No supported combinations match</h2>") }
  html.add("<h2>Matching combinations</h2><p>{table_page.how_to_read}</p>")
  table_page.add_table(edit html, found, Ranges(editions))
}

fn describe_verdict(verdict: Verdict) -> Html {
  if verdict.supported { return "<h2>This setup is supported</h2>" }
  notice: Html = if verdict.withdrawn is some(given) {
    "<p>Withdrawn in edition {given.edition}: {given.reason}</p>"
  } else {
    ""
  }

  "<h2>This setup is not supported</h2>{notice}{describe_alternatives(verdict.alternatives)}"
}

fn describe_alternatives(alternatives: [Alternative]) -> Html {
  if alternatives.is_empty() { return "" }
  var lines = List<Html>()
  for other in alternatives {
    lines.push("<tr>{cell(other, :host)}{cell(other, :guest)}{cell(other, :product)}</tr>")
  }

  "<h3>The nearest alternatives</h3><table>{table_page.column_names}{lines}</table>"
}

fn cell(other: Alternative, axis: Axis) -> Html {
  name = other.setup.part(axis)
  if other.changes.has(axis) { "<td><mark>{name}</mark> (changed)</td>" } else { "<td>{name}</td>" }
}
