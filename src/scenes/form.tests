// The form on the page, and its answers on /find.
import server/scenarios { anonymous }
import ./helpers/replies { suggested }
import ./helpers/requests { add_alias, find }
import ./helpers/setups { publish_alias, set_up_sample_edition, with_server, withdraw_aliased_host }

test "the form is above the table, and suggests its versions and their aliases" with scenarios {
  with_server(() => {
    team = set_up_sample_edition()
    _ = add_alias(team.engineer, "Next", "ESXi 9")
    _ = add_alias(team.engineer, "Jammy", "Ubuntu 22.04", "guest")
    _ = publish_alias(team, "VMware ESXi 8", "ESXi 8")
    _ = add_alias(team.engineer, "PVE 8", "Proxmox 8")

    page = anonymous().get(each("/", "/find")).body
    form = page.cut_text("<table>").0
    expect form.contains(`<form action="/find" method="get">`) and not page.contains("<script")
    expect form.contains(`<label for="guest">Guest system</label>`)
    expect suggested(form, "host") == "ESXi 7,ESXi 8,Proxmox 8,VMware ESXi 8"
    expect suggested(form, "guest") == "Jammy,Ubuntu 22.04"
    expect suggested(form, "product") == "3.2,3.3"
  })
}

test "the form answers a whole setup in words" with scenarios {
  with_server(() => {
    withdraw_aliased_host()
    supported = find("host=esxi8&guest=Ubuntu+22.04&product=3.2")
    expect supported.contains("This setup is supported") and not supported.contains("read as")

    withdrawn = find("host=PVE+8&guest=Ubuntu+22.04&product=3.2")
    expect withdrawn.contains("The host “PVE 8” was read as Proxmox 8.")
    expect withdrawn.contains("This setup is not supported")
    expect withdrawn.contains("Withdrawn in edition 3: Restore hangs")
    expect not withdrawn.contains("doesn't know")
      and suggested(withdrawn, "host") == "ESXi 7,ESXi 8"
    lines = withdrawn.split_text("<tr><td>").list()[1..]
    expect lines.size == 4
    expect lines[0] == "<mark>ESXi 8</mark> (changed)</td><td>Ubuntu 22.04</td><td>3.2</td></tr>"
  })
}

test "the form answers part of a setup with the rows that match" with scenarios {
  with_server(() => {
    expect anonymous().get("/find").status() == 404
    _ = publish_alias(set_up_sample_edition(), "VMware ESXi 8", "ESXi 8")
    for blank in ["", "+", "%C2%A0%09"] {
      page = find("host=VMware+ESXi+8&guest=ubuntu22.04&product={blank}")
      expect page.contains(`value="ubuntu22.04"`) and not page.contains("doesn't know")
      expect page.contains("The host “VMware ESXi 8” was read as ESXi 8.")
      expect page.count("<tr><td>") == 1
        and page.contains(
          "<div>ESXi 8</div></td><td><div>Ubuntu 22.04</div></td><td><div>3.2</div><div>3.3</div>"
        )
    }

    unlisted = find("guest=Ubuntu+24.04")
    expect unlisted.contains("The table doesn't know the guest system “Ubuntu 24.04”.")
    expect unlisted.contains("No supported combinations match") and not unlisted.contains("<table>")
  })
}

test "what's typed in the form comes back as plain text, even if it's too long" with scenarios {
  with_server(() => {
    _ = set_up_sample_edition()
    page = find("host={`"><b>x`.percent_encode()}{each("", "&guest=a&product=b")}")
    expect page.contains(`value="&quot;&gt;&lt;b&gt;x"`) and not page.contains("<b>")
    expect page.contains("doesn't know the host")

    refused = anonymous().get("/find?guest={"x".repeat(101)}")
    expect refused.status() == 400 and refused.body.contains("That name is too long")
    expect refused.body.contains("value=\"{"x".repeat(101)}\"")
  })
}
