// Runs of versions, which the pages show as ranges. This is rule 11 of NOTES.md.
import json
import server/scenarios { TestClient, anonymous }
import ./helpers/replies { contents_of, earlier_section, page_tables, suggested, tables_in }
import ./helpers/requests { add_alias, check, exclude, find, publish, record }
import ./helpers/setups { parse_row, record_passes, set_up_edition, set_up_team, with_server }

const long_guests = "Debian 11,Debian 12,RHEL 8.6,RHEL 8.7,RHEL 8.8,RHEL 8.9,RHEL 8.10"
const long_row = "ESXi 8.0 U1,ESXi 8.0 U2,ESXi 8.0 U3,KVM/{long_guests}/3.1,3.2,3.3"

const short_hosts = "ESXi 8.0 U1 to ESXi 8.0 U3,KVM"
const short_guests = "Debian 11,Debian 12,RHEL 8.6 to RHEL 8.10"

fn short_row_with(guests: Str) -> Text { "{short_hosts}/{guests}/3.1 to 3.3" }

test "the page shows runs as ranges, and the JSON has every name" with scenarios {
  with_server(() => {
    _ = set_up_edition([long_row])
    expect page_tables() == [short_row_with(short_guests)]
    expect anonymous().get("/").contains("A range counts up by one")
    for path in ["/table", "/options", "/editions/1"] {
      expect anonymous().get(path).json_at("rows") == "[{json.encode(parse_row(long_row))}]"
    }
  })
}

test "matching rows have ranges, and the form suggests single names" with scenarios {
  with_server(() => {
    _ = set_up_edition([long_row])
    (by_product, by_guest) = (find("product=3.2"), find("guest=RHEL+8.8"))
    expect tables_in(by_product) == ["{short_hosts}/{short_guests}/3.2"]
    expect tables_in(by_guest) == [short_row_with("RHEL 8.8")]
    for page in [by_product, by_guest] { expect suggested(page, "guest") == long_guests }
  })
}

fn withdraw_guests(manager: TestClient, guests: List<Text>) {
  for guest in guests {
    _ = exclude(manager, json.object().put("guest", guest).finish())
  }

  expect publish(manager, `[{"reason":"End of life"}]`).status() == 201
}

test "a range shrinks when its first version is withdrawn" with scenarios {
  with_server(() => {
    withdraw_guests(set_up_edition([long_row]).manager, ["RHEL 8.6"])
    expect page_tables()
      == [short_row_with("Debian 11,Debian 12,RHEL 8.7 to RHEL 8.10"), short_row_with("RHEL 8.6")]
  })
}

test "the latest notices and the earlier ones have ranges" with scenarios {
  with_server(() => {
    team = set_up_edition([long_row])
    withdraw_guests(team.manager, ["RHEL 8.6", "RHEL 8.7", "RHEL 8.8"])
    supported = short_row_with("Debian 11,Debian 12,RHEL 8.9,RHEL 8.10")
    withdrawn = short_row_with("RHEL 8.6 to RHEL 8.8")
    expect page_tables() == [supported, withdrawn] and earlier_section() is none

    _ = add_alias(team.engineer, "Bookworm", "Debian 12", "guest")
    expect publish(team.manager).int_at("edition") == 3
    expect page_tables() == [supported, withdrawn]
    expect earlier_section() is some(section) and tables_in(section) == [withdrawn]
  })
}

test "a range that's typed in is an unknown name" with scenarios {
  with_server(() => {
    _ = set_up_edition([long_row])
    verdict = check("KVM", "RHEL 8.6 to RHEL 8.10", "3.2")
    expect verdict.json_at("supported") == "false" and verdict.json_at("unknown") == `["guest"]`

    page = find("host=KVM&guest=RHEL+8.6+to+RHEL+8.10&product=3.2")
    expect contents_of(page, "tr")[1..].sorted() == [10, 6, 7, 8, 9].map(minor => {
      "<td>KVM</td><td><mark>RHEL 8.{minor}</mark> (changed)</td><td>3.2</td>"
    })
  })
}

test "a range's names are plain text, as the edition spells them" with scenarios {
  with_server(() => {
    last = each("Lab 3", "LAB3")
    _ = set_up_edition(["<b>Lab 1,<b>Lab 2,<b>{last}/Debian 12/3.2"])
    for path in ["/", "/find"] {
      page = anonymous().get(path).body
      expect tables_in(page) == ["&lt;b&gt;Lab 1 to &lt;b&gt;{last}/Debian 12/3.2"]
      expect not page.contains("<b>")
    }
  })
}

test "names with another number after the version make no range" with scenarios {
  with_server(() => {
    row = "KVM/RHEL 9.0 x86_64,RHEL 9.1 x86_64,RHEL 9.2 x86_64/3.1"
    _ = set_up_edition([row])
    expect page_tables() == [row]
  })
}

test "no range covers a number that failed, though it was never published" with scenarios {
  with_server(() => {
    team = set_up_team()
    _ = record_passes(team, ["KVM/Debian 12/3.1,3.2,3.3,3.4,3.5,3.6"])
    _ = record(team.tester, ["KVM/Debian 12/3.3/fail"])
    _ = publish(team.manager)
    expect page_tables() == ["KVM/Debian 12/3.1,3.2,3.4 to 3.6"]
  })
}

test "no range spans a version that's in another row, or was withdrawn" with scenarios {
  with_server(() => {
    team = set_up_edition(["Xen/Debian 12/3.2.1"])
    _ = record_passes(team, ["KVM/Debian 12/3.1,3.2,3.3"])
    _ = publish(team.manager)
    expect page_tables() == ["KVM/Debian 12/3.1,3.2,3.3; Xen/Debian 12/3.2.1"]
    expect tables_in(find("host=KVM")) == ["KVM/Debian 12/3.1,3.2,3.3"]

    _ = record(team.tester, ["Xen/Debian 12/3.2.1/fail"])
    _ = publish(team.manager, `[{"reason":"Restore hangs"}]`)
    _ = record_passes(team, ["KVM/Debian 12/3.4,3.5"])
    expect publish(team.manager).int_at("edition") == 4
    expect page_tables() == ["KVM/Debian 12/3.1,3.2,3.3 to 3.5", "Xen/Debian 12/3.2.1"]
  })
}

test "no range in a notice spans a version that's still supported" with scenarios {
  with_server(() => {
    team = set_up_edition(["KVM/Debian 12/3.1,3.2,3.2.1,3.3"])
    _ = record(team.tester, ["3.1", "3.2", "3.3"].map(product => "KVM/Debian 12/{product}/fail"))
    _ = publish(team.manager, `[{"reason":"Restore hangs"}]`)
    expect page_tables() == ["KVM/Debian 12/3.2.1", "KVM/Debian 12/3.1,3.2,3.3"]
  })
}

test "a range doesn't give away a version that hasn't been published" with scenarios {
  with_server(() => {
    team = set_up_team()
    _ = record_passes(team, ["KVM/Debian 12/3.1,3.2,3.2.1,3.3"])
    _ = record(team.tester, ["KVM/Debian 12/3.2.1/fail"])
    _ = publish(team.manager)
    expect tables_in(anonymous().get(each("/", "/find")).body) == ["KVM/Debian 12/3.1 to 3.3"]
    expect check("KVM", "Debian 12", "3.2.1").json_at("supported") == "false"
  })
}
