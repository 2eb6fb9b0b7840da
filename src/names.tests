expect key_of("  ESXi   8.0 ") == key_of("esxi 8.0")
expect key_of("ESXi 8.0") != key_of("ESXi 8")

expect ["ESXi 8.0 U2", "Astra Линукс 1.7", "3"].all(name => is_tidy(name))
expect not [" a", "a ", "a  b", "a\tb", "a\u{a0}b", "a\u{202e}b", " "].any(name => is_tidy(name))

test "names sort by their numbers' values, whatever their case" {
  sorted: List<Name> = [
    "3", "3.9", "3.10", "3.10.1", "3.100000000000000000000", "alma 9", "ESXi 7.0", "esxi 8.0",
    "ESXi 8.0 U2", "Ubuntu 22.04", "Ubuntu 22.4", "Ubuntu 22.10",
  ]
  expect in_order(sorted.reversed()) == sorted
}

test "two names tie only if they name the same version" (a: Name, b: Name) {
  expect (order_of(a) == order_of(b)) == (key_of(a) == key_of(b))
}

expect system_of("Windows Server 2019 R2") == system_of("windows server2022")
expect system_of("Windows Server 2019") != system_of("Windows 11")
expect system_of("3.9") == system_of("4")
