expect key_of("  ESXi   8.0 ") == key_of("esxi 8.0")
expect key_of("ESXi 8.0") != key_of("ESXi 8")

expect ["ESXi 8.0 U2", "Astra Линукс 1.7", "3"].all(name => is_tidy(name))
expect not [" a", "a ", "a  b", "a\tb", "a\u{a0}b", "a\u{202e}b", " "].any(name => is_tidy(name))

test "names sort by their numbers' values, whatever their case" {
  sorted: List<Name> = [
    "3", "3.9", "3.10", "3.10.1", "3.100000000000000000000", "alma 9", "ESXi 7.0", "esxi 8.0",
    "ESXi 8.0 U2", "ESXi 8.0u3", "ESXi 8.0.1", "ESXi9", "ESXi 10", "Ubuntu 22.04", "Ubuntu 22.4",
    "Ubuntu 22.10",
  ]
  expect in_order(sorted.reversed()) == sorted
}

test "two names tie only if they name the same version" (a: Name, b: Name) {
  expect (order_of(a) == order_of(b)) == (key_of(a) == key_of(b))
}

// What a reader sees in a name.
type Part = letter(Few) | number(Few) | dot
type Few = Int where 0 <= it <= 2
type Parts = List<Part> where it.size <= 6

// What may be typed before a part. It decides the part's case too.
type Slip = Int where 0 <= it < 6

fn spelled(parts: Parts, slips: [Slip; 6]) -> Name {
  var name = "v"
  for i, part in parts {
    if i > 0 and parts[i - 1] is :number(_) and part is :number(_) { name.add(" ") }
    name.add(["", " ", "  ", "\u{a0}", "\u{200b}", "\t\u{ad}"][slips[i]])
    name.add(match part {
      :letter(which) => if slips[i] % 2 == 0 {
        ["a", "я", "é"][which]
      } else {
        ["A", "Я", "E\u{301}"][which]
      }
      :number(which) => ["1", "2", "12"][which]
      :dot => "."
    })
  }

  name
}

test "however a version is typed, it's itself and no other" (
  parts: Parts,
  other: Parts,
  slips: [Slip; 6],
) {
  (plain, typed) = (spelled(parts, [0; 6]), spelled(parts, slips))
  expect are_same(typed, plain)
  expect order_of(typed) == order_of(plain) and system_of(typed) == system_of(plain)
  expect are_same(typed, spelled(other, [0; 6])) == (parts == other)
}

test "no blank or invisible character makes another version, or gets into the catalog" {
  name = "ESXi 8.0 U2"
  for code in u32(0)..=0x10_ffff {
    c = Char.of(code) else continue
    if not (c.is_space() or unicode.is_default_ignorable(c)) { continue }
    for at in 0..=name.size {
      typed = "{name[..at]}{c}{name[at..]}"
      expect are_same(typed, name)
      expect c == ' ' or not is_tidy(typed)
    }
  }
}

// Such a character can't tell two versions apart, so it mustn't keep a typed name from matching.
test "a character is ignored or read as a space just if the catalog refuses it" {
  for code in u32(0)..=0x10_ffff {
    c = Char.of(code) else continue
    is_unseen = not is_tidy("{c}")
    expect is_unseen or not "{c}".has_controls()
    expect are_same("ESXi 7{c}", "ESXi 7") == is_unseen
    if is_unseen {
      expect key_of("{c}E{c}\u{301}{c} 1{c}1") == if c.is_space() { "e\u{301}1 1" } else { "é11" }
    }
  }
}

test "a character shows just if it could be a name" {
  for code in u32(0)..=0x10_ffff {
    c = Char.of(code) else continue
    expect shows_anything(" {c} ") == is_tidy("{c}")
  }
}

expect system_of("Windows Server 2019 R2") == system_of("windows server2022")
expect system_of("Windows Server 2019") != system_of("Windows 11")
expect system_of("3.9") == system_of("4")

test "a name counts up in its last number, whatever its case and spacing" {
  pairs: List<(Name, Name)> = [
    ("9", "10"),
    ("RHEL 8.9", "rhel8.10"),
    ("ESXi 8.0 U1", "ESXi 8.0 U2"),
    ("RHEL 8.6 EUS", "RHEL 8.7 EUS"),
    ("22.04", "22.05"),
    ("22.09", "22.10"),
    ("3.1 9", "3.1 10"),
    ("Линукс 99", "ЛИНУКС 100"),
    ("9".repeat(99), "1" + "0".repeat(99)),
  ]

  (name, next) = each(pairs)
  expect counts_up_to(name, next) and not counts_up_to(next, name)
}

test "a name doesn't count up if a number is skipped, or anything else changes" {
  pairs: List<(Name, Name)> = [
    ("KVM", "KVM"),
    ("KVM", "KVM 1"),
    ("RHEL 8.7", "RHEL 8.9"),
    ("RHEL 8.9", "RHEL 9.0"),
    ("RHEL 8.6", "RHEL 9.7"),
    ("RHEL 8.6", "RHEL 8.7 EUS"),
    ("RHEL 8", "Rocky 9"),
    ("Ubuntu 22.04", "Ubuntu 23.04"),
    ("ESXi 8.0", "ESXi 8.0 U1"),
    ("22.04", "22.5"),
    ("3.1 9", "3.20"),
    ("3a", "3b"),
  ]

  (name, next) = each(pairs)
  expect not counts_up_to(name, next)
}

test "counting up agrees with arithmetic" {
  width = each(1, 3)
  for number in 0..1_100 {
    for step in [0, 1, 2, 10, 11] {
      expect counts_up_to("v8.{number.zero_pad(width)}", "v8.{(number + step).zero_pad(width)}")
        == (step == 1)
    }
  }
}

test "no name counts up to itself" (name: Name) { expect not counts_up_to(name, name) }
