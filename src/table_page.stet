// The latest edition and recent withdrawals, as a page for people to read.
import markup
import time
import ./editions { Edition, Editions }
import ./names { Name }
import ./ranges { Ranges, Successors }
import ./rows { Row }
import ./setup_form
import ./withdrawals { Notice }

const max_earlier_editions = 10
const max_earlier_rows = 1_000
const max_earlier_names = 20_000  // counting repeats

const style: Html = """
  <style>
    body \{ font: 16px/1.5 system-ui, sans-serif; max-width: 60em; margin: 2em auto; padding: 0 1em }
    table \{ border-collapse: collapse; width: 100%; table-layout: fixed; overflow-wrap: anywhere }
    th, td \{ border: 1px solid #bbb; padding: .4em .7em; text-align: left; vertical-align: top }
    th \{ background: #eee }
    form \{ display: flex; flex-wrap: wrap; gap: .5em 1em; align-items: end; margin: 1.5em 0 }
    form p \{ flex-basis: 100%; margin: 0; color: #555 }
    label \{ display: block }
    input, button \{ font: inherit; padding: .2em .5em }
  </style>
  """

pub const how_to_read =
  "Each host in a row is supported with each guest system and each product version in that row."
    + " A range counts up by one in the last number of its names, and includes no other version."

pub const column_names: Html =
  "<tr><th>Hosts</th><th>Guest systems</th><th>Product versions</th></tr>"

// How each page begins.
pub fn top(title: Str) -> Html {
  """
    <!doctype html><html lang="en"><meta charset="utf-8">
    <meta name="viewport" content="width=device-width">
    <title>{title}</title>{style}
    <h1>{title}</h1>
    """
}

// There's no page before the first edition.
pub fn render(editions: Editions) -> Html? {
  latest = try editions.latest()
  ranges = Ranges(editions)
  var html: Html = """
    {top("Supported configurations")}
    <p>{title_of(editions.latest_number(), latest)}.
    {how_to_read}</p>
    {setup_form.render(latest)}
    """

  add_table(edit html, latest.rows, ranges)
  if not latest.notices.is_empty() { html.add("<h2>Withdrawn in this edition</h2>") }
  add_notices(edit html, latest.notices, ranges)
  html.add("{earlier_withdrawals(editions, ranges)}\n</html>")
  html
}

fn earlier_withdrawals(editions: Editions, ranges: Ranges) -> Html {
  var parts = List<Html>(), row_count = 0, name_count = 0
  for entry in editions.by_number.all().before(editions.latest_number()).reversed() {
    edition = entry.value()
    if edition.notices.is_empty() { continue }
    row_count += edition.notices.sum(notice => notice.rows.size)
    name_count += edition.notices.sum(notice => count_names(notice.rows))
    if parts.size == max_earlier_editions
        or row_count > max_earlier_rows
        or name_count > max_earlier_names {
      parts.push("<p>Older notices are left out. See <a href=\"/editions\">all editions</a>.</p>")
      break
    }

    var part: Html = "<h3>{title_of(entry.key(), edition)}</h3>"
    add_notices(edit part, edition.notices, ranges)
    parts.push(part)
  }

  if parts.is_empty() { return "" }
  """
    <h2>Withdrawn in earlier editions</h2>
    <p>The table above is what holds today. Some of these may be supported again.</p>
    {parts}
    """
}

fn count_names(listed: [Row]) -> Int {
  listed.sum(row => row.hosts.size + row.guests.size + row.products.size)
}

pub fn title_of(number: Int, edition: Edition) -> Text {
  "Edition {number}, published {time.format(edition.published.at).first_bytes(10)}"
}

fn add_notices(edit html: Html, notices: [Notice], ranges: Ranges) {
  for notice in notices {
    html.add("<p>{notice.reason}</p>")
    add_table(edit html, notice.rows, ranges)
  }
}

// It's written in place, since a request hasn't the memory for two copies of the largest table.
pub fn add_table(edit html: Html, listed: [Row], ranges: Ranges) {
  html.add("<table>{column_names}")
  for row in listed {
    hosts = cell(row.hosts, ranges.hosts)
    guests = cell(row.guests, ranges.guests)
    products = cell(row.products, ranges.products)
    html.add("<tr>{hosts}{guests}{products}</tr>")
  }

  html.add("</table>")
}

// A name may have a comma, so each name or range gets a line of its own.
fn cell(versions: [Name], successors: Successors) -> Html {
  var lines = List<Html>()
  for line in successors.lines_of(versions) {
    (first, last) = (line[0], line[line.size - 1])
    lines.push(if line.size == 1 { "<div>{first}</div>" } else { "<div>{first} to {last}</div>" })
  }

  "<td>{lines}</td>"
}
