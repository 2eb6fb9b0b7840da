// What's supported with the parts of a setup that a customer has settled on.
import json { Json }
import ./combination { Axis, Combination, Selection }
import ./editions { Editions }
import ./names { Name }
import ./readings { Meaning, Reading }
import ./rows { Row, in_rows }

pub data Options is Json { edition: Int, setup: Selection, unknown: List<Axis>, rows: List<Row> }

// That part is left out, or is this version, under any spelling or alias.
spec fn asks_for(editions: Editions, axis: Axis, typed: Name?, version: Name) -> Bool {
  typed is not some(name)
    or names.are_same(version, editions.meaning_in(editions.latest_number(), axis, name))
}

pub fn options_for(editions: Editions, typed: Selection) -> Options? {
  claim (result is none) == (editions.latest() is none)
  claim if result is some(found) {
    every c: Combination {
      in_rows(found.rows, c)
        == (in_rows(editions.current_rows(), c)
          and asks_for(editions, :host, typed.host, c.host)
          and asks_for(editions, :guest, typed.guest, c.guest)
          and asks_for(editions, :product, typed.product, c.product))
    }
  }

  latest = try editions.latest()
  host = typed.host.map(name => Meaning(latest.aliases, :host, name).look_up(editions))
  guest = typed.guest.map(name => Meaning(latest.aliases, :guest, name).look_up(editions))
  product = typed.product.map(name => Meaning(latest.aliases, :product, name).look_up(editions))
  Options {
    edition: editions.latest_number(),
    setup: Selection {
      host: host?.version(),
      guest: guest?.version(),
      product: product?.version(),
    },
    unknown: readings.unknown_axes([host, guest, product].filter_map(given => given)),
    // The whole table is already condensed, and doing that again could take seconds.
    rows: if typed == Selection {} {
      latest.rows
    } else {
      matching(latest.rows, host, guest, product)
    },
  }
}

fn matching(table: [Row], host: Reading?, guest: Reading?, product: Reading?) -> List<Row> {
  claim every c: Combination {
    in_rows(result, c)
      == (in_rows(table, c)
        and allows(host, c.host)
        and allows(guest, c.guest)
        and allows(product, c.product))
  }

  narrowed = table.map(row => Row {
    hosts: row.hosts.filter(name => allows(host, name)),
    guests: row.guests.filter(name => allows(guest, name)),
    products: row.products.filter(name => allows(product, name)),
  })

  rows.condense(rows.expand(narrowed))
}

fn allows(wanted: Reading?, version: Name) -> Bool {
  wanted is not some(reading) or reading.spellings.has(version)
}
