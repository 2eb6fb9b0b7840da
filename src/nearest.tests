// A combination is written as "ESXi 8/Ubuntu 22/3".
fn named(text: Str) -> Combination {
  [host, guest, product] = text.split('/').list() else panic("it has three parts")
  Combination { host, guest, product }
}

fn offered(setup: Str, supported: List<Text>) -> List<Text> {
  table = rows.condense(Set.of(supported.map(text => named(text))))
  alternatives(table, named(setup)).map(c => "{c.host}/{c.guest}/{c.product}")
}

// Whether these are offered in this order.
fn are_ranked(setup: Str, supported: List<Text>) -> Bool {
  offered(setup, supported.reversed()) == supported
}

expect offered("ESXi 7/Ubuntu 22/3", []) == []

test "other versions of the same systems come before another system" {
  expect are_ranked("ESXi 7/Ubuntu 22/3", [
    "ESXi 8/Ubuntu 24/4", "KVM 6/Ubuntu 22/3", "KVM 6/Windows 11/3",
  ])
}

test "one change comes before two, however far it goes" {
  expect are_ranked("ESXi 7/Ubuntu 22/3", [
    "ESXi 7/Ubuntu 22/4", "ESXi 7/Ubuntu 22/5", "ESXi 7/Ubuntu 22/6", "ESXi 8/Ubuntu 22/4",
  ])
}

test "a closer version comes first, and then an upgrade" {
  expect are_ranked("a/x/3.9", ["a/x/3.10", "a/x/3.8", "a/x/3.11", "a/x/3.1"])
}

test "other things being equal, it changes the product, then the guest, then the host" {
  expect are_ranked("ESXi 7/Ubuntu 22/3", [
    "ESXi 7/Ubuntu 22/4", "ESXi 7/Ubuntu 24/3", "ESXi 8/Ubuntu 22/3",
  ])
}

test "a combination is offered once, however often the rows have it" {
  row = Row { hosts: ["a", "a", "a", "a", "a", "b"], guests: ["x"], products: ["1"] }
  expect alternatives([row, row], named("a/x/2")) == [named("a/x/1"), named("b/x/1")]
}

type Version = Int where 1 <= it <= 9
type Picks = List<Version> where it.size <= 7

// The slow way, for versions that are plain digits: rank every combination.
test "it finds the same five as ranking them all" (
  blocks: List<(Picks, Picks, Picks)>,
  own: (Version, Version, Version),
) {
  var all = Set<(Int, Int, Int)>()
  for (hosts, guests, products) in blocks.first_items(4) {
    for h in hosts {
      for g in guests {
        for p in products { all.add((h, g, p)) }
      }
    }
  }

  mine: List<Int> = [own.0, own.1, own.2]
  in_table = [Set.of(all.map(c => c.0)), Set.of(all.map(c => c.1)), Set.of(all.map(c => c.2))]
  ranked = all.map(c => List.filled_by(3, i => [c.0, c.1, c.2][i])).sorted_by(parts => {
    var changes = 0, steps = 0, downgrades = 0
    for i, part in parts {
      if part != mine[i] { changes += 1 }
      if part < mine[i] { downgrades += 1 }
      steps += in_table[i].count(v => mine[i] < v <= part or part <= v < mine[i])
    }

    kept_first = (parts[0] != mine[0], parts[1] != mine[1])
    newest_first = parts.map(part => -part)
    (changes, steps, downgrades, kept_first, newest_first)
  })

  expected = ranked.first_items(5).map(parts => "{parts[0]}/{parts[1]}/{parts[2]}")
  expect offered("{own.0}/{own.1}/{own.2}", all.map(c => "{c.0}/{c.1}/{c.2}")) == expected
}

type Few = Int where 0 <= it <= 2

// A version of a system that the customer doesn't have is no steps away, so these often tie.
test "among equals, it keeps the host, then the guest, and only then takes the newest" (
  picks: [[Few; 3]; 8],
) {
  all = Set.of(picks).keys()
  written = all.map(parts => parts.map(part => ["own", "other 1", "other 2"][part]).join("/"))
  ranked = List.filled_by(all.size, i => i).sorted_by(i => {
    [host, guest, product] = all[i]
    (all[i].count(part => part != 0), host != 0, guest != 0, -host, -guest, -product)
  })

  expect offered("own/own/own", written) == ranked.first_items(5).map(i => written[i])
}

test "how the table spells a version changes nothing that's offered" (
  picks: [([Few; 3], [Bool; 3]); 8],
  own: [Few; 3],
) {
  var plain = List<Text>(), respelled = List<Text>()
  for (parts, has_space) in picks {
    text = parts.map(part => "v{part}").join("/")
    if plain.has(text) { continue }
    plain.push(text)
    respelled.push(
      [0, 1, 2].map(i => if has_space[i] { "v {parts[i]}" } else { "v{parts[i]}" }).join("/")
    )
  }

  setup = own.map(part => "v{part}").join("/")
  expect offered(setup, respelled).map(text => text.replace(" ", "")) == offered(setup, plain)
}
