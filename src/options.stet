// What's supported with the parts of a setup that a customer has settled on.
import json { Json }
import ./combination { Axis, Selection }
import ./editions { Editions }
import ./names { Name }
import ./readings { Reading }
import ./rows { Row }

pub data Options is Json { edition: Int, setup: Selection, unknown: List<Axis>, rows: List<Row> }

pub fn options_for(editions: Editions, typed: Selection) -> Options? {
  latest = try editions.latest()
  host = typed.host.map(name => Reading(editions, :host, name))
  guest = typed.guest.map(name => Reading(editions, :guest, name))
  product = typed.product.map(name => Reading(editions, :product, name))
  Options {
    edition: editions.latest_number(),
    setup: Selection {
      host: host?.version(),
      guest: guest?.version(),
      product: product?.version(),
    },
    unknown: readings.unknown_axes([host, guest, product].filter_map(given => given)),
    // The whole table is already condensed, and doing that again could take seconds.
    rows: if typed == Selection {} {
      latest.rows
    } else {
      matching(latest.rows, host, guest, product)
    },
  }
}

fn matching(table: [Row], host: Reading?, guest: Reading?, product: Reading?) -> List<Row> {
  narrowed = table.map(row => Row {
    hosts: narrow(row.hosts, host),
    guests: narrow(row.guests, guest),
    products: narrow(row.products, product),
  })

  rows.condense(rows.expand(narrowed))
}

fn narrow(versions: [Name], wanted: Reading?) -> List<Name> {
  versions.filter(name => wanted is not some(reading) or reading.spellings.has(name))
}
