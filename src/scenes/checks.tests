// What customers are told of a setup, or of part of one.
import json
import server/scenarios { anonymous }
import ./helpers/replies { contents_of, offered_in, rows_at }
import ./helpers/requests { check, check_and_find, exclude, find, publish, record, retract }
import ./helpers/setups {
  Team, publish_alias, set_up_edition, set_up_sample_edition, set_up_team, with_server,
}

test "a customer checks a setup, however it's spelled, and is offered the nearest" with scenarios {
  with_server(() => {
    Team { tester, manager, .. } = set_up_team()
    _ = record(tester, ["KVM 6/Ubuntu 22/3.9/pass", "ESXi 8/Ubuntu 22/3.10/pass"])
    expect check("KVM 6", "Ubuntu 22", "3.9").text_at("error") == "not_published"

    _ = publish(manager)
    expect check(" kvm  6", "UBUNTU 22", "3.9").body
      == `{"edition":1,"supported":true,"withdrawn":null,"alternatives":[],"unknown":[],`
        + `"setup":{"host":"KVM 6","guest":"Ubuntu 22","product":"3.9"}}`
    expect check("KVM 6", "", "3.9").status() == 400

    unheard_of = check("ESXi 9", "ubuntu 22", "3.9")
    expect unheard_of.json_at("supported") == "false"
      and unheard_of.int_at("alternatives.size") == 2
    expect unheard_of.json_at("alternatives.0")
      == `{"setup":{"host":"ESXi 8","guest":"Ubuntu 22","product":"3.10"},"changes":["host","product"]}`

    // Nothing shows whether a setup has failed, is waiting in the draft or was never heard of.
    _ = record(tester, ["ESXi 7/Ubuntu 22/3.9/{each("pass", "fail")}"])
    expect check("esxi 7", "Ubuntu 22", "3.9").body
      == check("ESXi 6", "Ubuntu 22", "3.9").body.replace("ESXi 6", "esxi 7")
  })
}

test "a check gives the latest notice for a setup, until it's supported again" with scenarios {
  with_server(() => {
    Team { tester, manager, .. } = set_up_team()
    _ = record(tester, ["KVM 6/Ubuntu 22/3.9/pass"])
    for reason in ["First", "Second"] {
      _ = publish(manager)
      expect check("KVM 6", "Ubuntu 22", "3.9").json_at("withdrawn") == "null"

      failure = record(tester, ["KVM 6/Ubuntu 22/3.9/fail"]).text_at("ids.0")
      expect publish(manager, "[{json.object().put("reason", reason).finish()}]").status() == 201
      _ = retract(tester, failure)
    }

    _ = exclude(manager, `{"guest":"Ubuntu 22"}`)
    _ = record(tester, ["KVM 6/Ubuntu 24/3.9/pass"])
    expect publish(manager).int_at("edition") == 5
    expect check("kvm 6", "Ubuntu 22", "3.9").json_at("withdrawn")
      == `{"edition":4,"reason":"Second"}`
    expect check("KVM 6", "Ubuntu 22", "3.10").json_at("withdrawn") == "null"
  })
}

test "of equally near setups, one that keeps the guest comes before a newer host" with scenarios {
  cases: List<List<Text>> = [
    ["ESXi 7/Debian 11/3.2", "ESXi 8/Debian 12/3.1"],
    ["ESXi 8/Debian 11/3.1", "ESXi 7/Debian 11/3.1"],
  ]

  in_order = each(cases)
  with_server(() => {
    _ = set_up_edition(in_order)
    expect offered_in(check_and_find("KVM", "3.1")) == in_order
    lines = contents_of(find("host=KVM&guest=Debian+11&product=3.1"), "tr")[1..]
    expect lines.flat_map(line => contents_of(line, "mark").first_items(1))
      == in_order.map(setup => copy setup.cut('/').0)
  })
}

test "a customer asks what goes with part of a setup" with scenarios {
  with_server(() => {
    customer = anonymous()
    expect customer.get("/options").status() == 404
    _ = publish_alias(set_up_sample_edition(), "VMware ESXi 8", "ESXi 8")
    expect customer.get("/options?host=VMware+ESXi+8&guest=ubuntu22.04").body
      == `{"edition":2,"setup":{"host":"ESXi 8","guest":"Ubuntu 22.04"},"unknown":[],`
        + `"rows":[{"hosts":["ESXi 8"],"guests":["Ubuntu 22.04"],"products":["3.2","3.3"]}]}`
    expect rows_at(customer.get("/options?product=3.2"), "rows")
      == "ESXi 7,ESXi 8,Proxmox 8/Ubuntu 22.04/3.2"

    unlisted = customer.get("/options?guest=ubuntu+24.04")
    expect unlisted.json_at("rows") == "[]" and unlisted.json_at("unknown") == `["guest"]`
    expect unlisted.json_at("setup") == `{"guest":"ubuntu 24.04"}`

    everything = customer.get("/options")
    expect everything.json_at("rows") == customer.get("/table").json_at("rows")
    expect everything.json_at("setup") == `{}`
    expect customer.get("/options?host=").status() == 400
  })
}
