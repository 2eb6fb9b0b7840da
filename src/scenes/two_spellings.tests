// A catalog from an earlier release, which has two spellings of one version.
import server/scenarios
import ./helpers/replies { offered_in, rows_at }
import ./helpers/requests { add_alias, check, check_and_find, exclude, publish, record, retract }
import ./helpers/setups { with_earlier_store }

// An earlier release wrote this store. It has the hosts "ESXi 8" and "ESXi8", the guest Debian 11
// and the products 3.1 and 3.2. All four combinations have passed, and are in edition 1.
const two_spellings = embed "../../test/two_spellings/"

test "a failure counts against both spellings in an earlier release's catalog" with scenarios {
  with_earlier_store(two_spellings, ann => {
    failure = record(ann, ["{each("ESXi 8", "ESXi8")}/Debian 11/3.2/fail"]).text_at("ids.0")
    expect rows_at(ann.get("/draft"), "withdrawn.failed") == "ESXi 8,ESXi8/Debian 11/3.2"
    expect publish(ann, `[{"reason":"Data loss"}]`).int_at("edition") == 2
    for host in ["ESXi 8", "ESXi8"] {
      verdict = check_and_find(host, "3.2")
      expect verdict.json_at("supported") == "false"
      expect verdict.json_at("withdrawn") == `{"edition":2,"reason":"Data loss"}`
      expect check_and_find(host, "3.1").json_at("supported") == "true"
    }

    _ = retract(ann, failure)
    expect rows_at(ann.get("/draft"), "added.tested") == "ESXi 8,ESXi8/Debian 11/3.2"
  })
}

test "an exclusion counts against both spellings in an earlier release's catalog" with scenarios {
  with_earlier_store(two_spellings, ann => {
    _ = exclude(ann, each(`{"host":"ESXi8"}`, `{"host":"ESXi 8"}`))
    expect rows_at(ann.get("/draft"), "withdrawn.excluded") == "ESXi 8,ESXi8/Debian 11/3.1,3.2"
    expect publish(ann, `[{"reason":"End of life"}]`).int_at("edition") == 2
    for host in ["ESXi 8", "ESXi8"] {
      for product in ["3.1", "3.2"] {
        expect check_and_find(host, product).json_at("supported") == "false"
      }
    }
  })
}

test "a filter and a notice match one spelling, and each may be an alternative" with scenarios {
  with_earlier_store(two_spellings, ann => {
    _ = record(ann, ["ESXi 8/Debian 11/3.2/fail"])
    listed = ann.get("/results?host=ESXi8&product=3.2")
    expect listed.int_at("items.size") == 1 and listed.text_at("items.0.host") == "ESXi8"
    expect listed.text_at("items.0.outcome") == "pass"

    refused = publish(ann, `[{"selection":{"host":"ESXi 8"},"reason":"Data loss"}]`)
    expect refused.status() == 409 and refused.text_at("error") == "notice_needed"
    expect rows_at(refused, "unexplained") == "ESXi8/Debian 11/3.2"
    published = publish(ann, `[{"selection":{"product":"3.2"},"reason":"Data loss"}]`)
    expect published.int_at("edition") == 2

    verdict = check("ESXi 8", "Debian 11", "3.2")
    expect offered_in(verdict).sorted() == ["ESXi 8/Debian 11/3.1", "ESXi8/Debian 11/3.1"]
    for i in 0..2 {
      expect verdict.json_at("alternatives.{i}.changes") == `["product"]`
    }
  })
}

test "an unseen character doesn't move a pass to its version's other spelling" with scenarios {
  with_earlier_store(two_spellings, ann => {
    host = each("ESXi 8", "ESXi8")
    expect record(ann, ["{host}{each("\u{1b}", "\u{200b}")}/Debian 11/3.1/pass"]).status() == 201
    expect ann.get("/results").text_at("items.0.host") == host
  })
}

test "passes that are recorded again under two spellings change nothing" with scenarios {
  with_earlier_store(two_spellings, ann => {
    _ = ann.post("/versions", `{"guests":["Alma 9"],"products":["3.3"]}`)
    again: List<Text> = ["ESXi 8/Alma 9/3.1/pass", "ESXi 8/Alma 9/3.2/pass"]
    first = record(ann, again + ["ESXi8/Alma 9/3.1/pass", "ESXi8/Alma 9/3.3/pass"])
    _ = exclude(ann, `{"guest":"Debian 11"}`)
    expect publish(ann, `[{"reason":"End of life"}]`).int_at("edition") == 2
    seen = ann.get("/draft")

    _ = record(ann, again)
    for i in 0..2 { _ = retract(ann, first.text_at("ids.{i}")) }
    expect ann.get("/draft").body == seen.body
    expect publish(ann).text_at("error") == "no_changes"
  })
}

test "an alias that's added again for another spelling of its version is back" with scenarios {
  with_earlier_store(two_spellings, ann => {
    id = add_alias(ann, "vSphere 8", "ESXi 8").text_at("id")
    _ = publish(ann)
    _ = ann.delete("/aliases/{id}")
    _ = publish(ann, alias_reason: "Named in error")
    _ = add_alias(ann, "vSphere 8", "ESXi8")
    expect publish(ann).int_at("edition") == 4
    expect check_and_find("vSphere 8", "3.3").json_at("withdrawn") == "null"
  })
}

test "a setup that has the host under another spelling keeps the host" with scenarios {
  with_earlier_store(two_spellings, ann => {
    _ = ann.post("/versions", `{"guests":["Alma 9"]}`)
    _ = record(ann, ["ESXi 8/Alma 9/3.2/pass", "ESXi8/Alma 9/3.1/pass"])
    _ = exclude(ann, `{"guest":"Debian 11"}`)
    _ = publish(ann, `[{"reason":"End of life"}]`)
    (product, nearest) = each(("3.2", "ESXi 8/Alma 9/3.2"), ("3.1", "ESXi8/Alma 9/3.1"))
    expect offered_in(check("ESXi 8", "Alma 10", product))[0] == nearest
  })
}
