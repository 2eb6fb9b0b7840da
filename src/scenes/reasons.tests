// A new reason has to have something that can be seen.
import json
import server/scenarios { anonymous }
import ./helpers/replies { read_history, rows_at }
import ./helpers/requests { publish, record }
import ./helpers/setups { Team, set_up_team, with_earlier_store, with_server }

// Sends the reason in a retraction, a stand-in, an exclusion and a withdrawal notice. They're all
// saved as they were sent, or else all are refused and nothing is saved.
fn expect_reason(reason: Str, is_accepted: Bool) {
  Team { tester, engineer, manager, .. } = set_up_team()
  id = record(tester, ["KVM 6/Ubuntu 22/3.9/pass"]).text_at("ids.0")
  _ = publish(manager)
  _ = record(tester, ["KVM 6/Ubuntu 22/3.9/fail"])
  rows_before = scenarios.stored_rows()

  field = "\"reason\":{json.quote(reason)}"
  replies = [
    publish(manager, "[\{{field}}]"),
    manager.post("/exclusions", "\{{`"selection":{"host":"ESXi 7"}`},{field}}"),
    engineer.post("/stand-ins", "\{{`"axis":"host","tested":"ESXi 8","covers":"ESXi 7"`},{field}}"),
    tester.post("/results/{id}/retraction", "\{{field}}"),
  ]

  statuses = replies.map(reply => reply.status())
  if is_accepted {
    expect statuses == [201, 201, 201, 200] and replies.all(reply => reply.body.contains(field))
  } else {
    expect statuses == [400, 400, 400, 400] and scenarios.stored_rows() == rows_before
  }
}

test "a reason that nobody can see is refused" with scenarios {
  with_server(() => expect_reason(each("\u{ad}", " \u{3164} "), is_accepted: false))
}

test "a reason may have a soft hyphen in a word" with scenarios {
  with_server(() => expect_reason("Re\u{ad}store hangs", is_accepted: true))
}

// Spaces, controls, marks of direction, fillers, selectors and tags.
const unseen = " \n\u{1}\u{7f}\u{a0}\u{ad}\u{34f}\u{115f}\u{200b}\u{200e}\u{2028}\u{202e}\u{2063}"
  + "\u{3000}\u{3164}\u{fe0f}\u{ffa0}\u{e0041}"

type OneOfThree = Int where 0 <= it <= 2

test "a reason is accepted just if some of it can be seen" (
  picks: [u8; 3],
  at: OneOfThree,
  seen: OneOfThree,
) with scenarios {
  choices = unseen.char_list()
  var parts = picks.map(pick => "{choices[pick % choices.size]}")
  is_accepted = each(false, true)
  if is_accepted { parts[at] = ["a", "я", "."][seen] }
  with_server(() => expect_reason(parts.join(""), is_accepted))
}

// An earlier release wrote this store. Its stand-in, its retraction, its exclusion and edition 2's
// notice each have a reason of one soft hyphen.
const earlier_data = embed "../../test/earlier_data/"

test "an earlier release's invisible reasons still load, unchanged" with scenarios {
  with_earlier_store(earlier_data, ann => {
    expect ann.get("/stand-ins").text_at("items.0.reason") == "\u{ad}"
    expect ann.get("/results").text_at("items.1.retraction.reason") == "\u{ad}"
    expect ann.get("/exclusions").text_at("items.0.reason") == "\u{ad}"

    _ = record(ann, ["ESXi 8/Ubuntu 22.04/3.3/pass"])
    expect publish(ann).int_at("edition") == 3
    second = anonymous().get("/editions/2")
    expect rows_at(second, "rows") == "ESXi 8/Ubuntu 22.04/3.2"
    expect second.text_at("withdrawals.0.reason") == "\u{ad}"
    expect rows_at(second, "withdrawals.0.rows") == "ESXi 7/Ubuntu 22.04/3.2"
    expect second.json_at("aliases") == "[]" and second.json_at("dropped_aliases") == "[]"
    expect read_history() == ([2], false)
  })
}
