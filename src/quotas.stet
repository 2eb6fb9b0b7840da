// How much the store takes, and what a request that would go past that is told.

// The store only accepts a literal as a rule's message, so a message can't be built from its limit.
// The test below keeps the two in step.
pub table Quota | limit: Int | message: Literal {
  versions      | 2_000      | "There can be at most 2,000 hosts, 2,000 guests and 2,000 product versions."
  aliases       | 2_000      | "There can be at most 2,000 aliases on each axis."
  exclusions    | 1_000      | "There can be at most 1,000 exclusions."
  stand_ins     | 50         | "A version can stand in for at most 50 others."

  // A result is saved only while fewer than this are stored, so the last places are for failures.
  passes        | 700_000    | "No new pass is saved once there are 700,000 results, but failures can be sent on their own until there are 800,000."
  failures      | 800_000    | "There can be at most 800,000 results."
}

test "each message gives its own limit, and no other number" {
  quota = each(Quota.all)
  words = quota.message.words().map(word => word.trim_suffix("."))
  var numbers = words.filter(word => word[0].is_digit())
  numbers.dedup()

  mentioned: List<Quota> = if quota == :passes { [:passes, :failures] } else { [quota] }
  expect numbers.join(" ") == mentioned.map(each_one => each_one.limit.with_commas()).join(" ")
}
