// The latest edition, as a page for people to read.
import markup
import time
import ./editions { Edition }
import ./names { Name }
import ./rows { Row }

const style: Html = """
  <style>
    body \{ font: 16px/1.5 system-ui, sans-serif; max-width: 60em; margin: 2em auto; padding: 0 1em }
    table \{ border-collapse: collapse; width: 100%; table-layout: fixed; overflow-wrap: anywhere }
    th, td \{ border: 1px solid #bbb; padding: .4em .7em; text-align: left; vertical-align: top }
    th \{ background: #eee }
  </style>
  """

pub fn render(number: Int, edition: Edition) -> Html {
  var notices = List<Html>()
  if not edition.notices.is_empty() { notices.push("<h2>Withdrawn in this edition</h2>") }
  for notice in edition.notices {
    notices.push("<p>{notice.reason}</p>{table_of(notice.rows)}")
  }

  """
    <!doctype html><html lang="en"><meta charset="utf-8">
    <meta name="viewport" content="width=device-width">
    <title>Supported configurations</title>{style}
    <h1>Supported configurations</h1>
    <p>Edition {number}, published {time.format(edition.published.at).first_bytes(10)}.
    Each host in a row is supported with each guest system and each product version in that row.</p>
    {table_of(edition.rows)}{notices}
    </html>
    """
}

fn table_of(listed: [Row]) -> Html {
  var lines = List<Html>()
  for row in listed {
    lines.push("<tr>{cell(row.hosts)}{cell(row.guests)}{cell(row.products)}</tr>")
  }

  "<table><tr><th>Hosts</th><th>Guest systems</th><th>Product versions</th></tr>{lines}</table>"
}

// A name may have a comma, so each gets a line of its own.
fn cell(versions: [Name]) -> Html {
  var lines = List<Html>()
  for name in versions { lines.push("<div>{name}</div>") }
  "<td>{lines}</td>"
}
