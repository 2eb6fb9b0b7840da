// Reads the JSON and the pages that the server sends, in forms that are short to compare.
import json
import server/scenarios { Reply, TestClient, anonymous }
import ../../checks { Alternative }
import ../../glossary { Alias }
import ../../rows { Row }
import ../../withdrawals { Notice }

// Writes the rows in a reply as "ESXi 7,ESXi 8/Ubuntu 22/3.9", with "; " between rows.
pub fn rows_at(reply: Reply, path: Str) -> Text {
  found = json.decode<List<Row>>(reply.json_at(path))
  found
    .map(row => [row.hosts.join(","), row.guests.join(","), row.products.join(",")].join("/"))
    .join("; ")
}

pub fn draft_rows(client: TestClient) -> Text { rows_at(client.get("/draft"), "rows") }

// Writes the aliases in a reply as "PVE 8=Proxmox 8", with "; " between them.
pub fn aliases_at(reply: Reply, path: Str) -> Text {
  found = json.decode<List<Alias>>(reply.json_at(path))
  found.map(entry => "{entry.alias}={entry.version}").join("; ")
}

// The alternatives in a check, each written as "ESXi 7/Debian 11/3.2".
pub fn offered_in(verdict: Reply) -> List<Text> {
  found = json.decode<List<Alternative>>(verdict.json_at("alternatives"))
  found.map(other => "{other.setup.host}/{other.setup.guest}/{other.setup.product}")
}

pub fn contents_of(html: Str, tag: Str) -> List<Text> {
  html.split_text("<{tag}>").list()[1..].map(rest => copy rest.cut_text("</{tag}>").0)
}

// Writes each of a page's tables as `rows_at` does, with commas between a cell's lines.
pub fn tables_in(page: Str) -> List<Text> {
  contents_of(page, "table").map(table => {
    body = contents_of(table, "tr")[1..].map(row => {
      contents_of(row, "td").map(cell => contents_of(cell, "div").join(",")).join("/")
    })

    body.join("; ")
  })
}

pub fn page_tables() -> List<Text> { tables_in(anonymous().get("/").body) }

// What a page's field suggests, with commas between the names.
pub fn suggested(page: Str, axis: Str) -> Text {
  expect page.contains("name=\"{axis}\" list=\"{axis}s\"")
  rest = page.cut_text("<datalist id=\"{axis}s\">").1 else panic("each field has a list")
  choices = rest.cut_text("</datalist>").0.split_text(`<option value="`).list()
  choices[1..].map(choice => choice.cut('"').0).join(",")
}

pub fn earlier_section() -> Text? {
  anonymous().get("/").body.cut_text("<h2>Withdrawn in earlier editions</h2>").1
}

// Returns the earlier editions that the page shows, and whether it says that any are left out.
pub fn read_history() -> (List<Int>, Bool) {
  section = earlier_section() else return ([], false)
  var numbers = List<Int>()
  for part in section.split_text("<h3>Edition ").list()[1..] {
    number = part.cut(',').0.to_int() else panic("a heading has a number")
    expect_notices(part, number)
    numbers.push(number)
  }

  leaves_out = section.contains("left out")
  expect section.contains(`<a href="/editions">`) == leaves_out
  expect leaves_out or not numbers.is_empty()
  (numbers, leaves_out)
}

// That part of the page has just the edition's notices, as they were published.
pub fn expect_notices(html: Str, edition: Int) {
  published = anonymous().get("/editions/{edition}").json_at("withdrawals")
  notices = json.decode<List<Notice>>(published)
  tables = html.split_text("</table>").list()
  expect tables.size == notices.size + 1
  for i, notice in notices {
    expect tables[i].contains("<p>{notice.reason.replace("<", "&lt;")}</p>")
    shown = tables[i].split_text("<div>").list()[1..].flat_map(rest => names_in(rest.cut('<').0))
    listed = notice.rows.flat_map(row => row.hosts + row.guests + row.products)
    expect shown.join("/") == listed.join("/")
  }
}

// The names that a line stands for, counted as a reader would. A range here is of plain numbers.
fn names_in(line: Str) -> List<Text> {
  [first, last] = line.split_text(" to ").list() else return [line]
  (some(low), some(high)) = (first.to_int(), last.to_int()) else panic("a range has two numbers")
  expect high - low >= 2
  List.filled_by(high - low + 1, i => "{low + i}")
}
