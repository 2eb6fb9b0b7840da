# Notes

## Open questions
None.

## Rules that must always hold
1. We never claim a combination unless it passed, or borrows a pass by a declared stand-in.
2. A direct failure outweighs any pass, however either one spells the version.
3. An edition's rows expand to exactly the combinations that were approved when it was saved. Grouping adds none and loses none.
4. Support never disappears between editions without a notice that names what's affected. So a setup that a check once called supported, however it was typed, is still supported or comes with a later notice.
5. What's published is the draft that the product manager saw, labels included, and it never changes afterward.
6. Customers learn nothing about results, stand-ins, drafts, aliases or versions, beyond what has been published.
7. Only testers record results, only engineers declare stand-ins and aliases, and only product managers publish.
8. Passes never take the last 100,000 places for results, and a failure that was accepted is always on record.
9. Skipping a pass never makes the draft differ from what saving it would have given at that moment.
10. An alias never adds support or hides a failure: it's answered as the version that it means.
11. A range stands for exactly the names that it replaces, and never spans a published version that its cell lacks.
12. A page always shows a name as plain text.

## Other rules
### Names and spellings
- Staff can only name versions that are in the catalog, by those names or by their current aliases, so that a misspelled failure can't be missed. The catalog's name is what's saved. A version keeps its first spelling, and is never removed.
- Names that differ only in case, spacing or invisible characters are spellings of one version, so "esxi8" is "ESXi 8". A space counts only between two digits. Any other difference makes another version, as in "ESXi 8.0", "ESXi-8" or "ESXi 8" with a Cyrillic E, and a failure under one doesn't count against the other.
- A control character is invisible, or is a space if it's spacing, as a tab is. No invisible character can be in a new version or alias, and a new reason gets 400 if it has nothing else but spaces. A reason that's already saved stays as it is. U+2800, the blank Braille cell, counts as visible in a name and in a reason.
- A catalog from an earlier release may have two spellings of one version. Then:
  - A failure or an exclusion under either counts against both, whenever it was saved, and neither spelling of a failed combination lends a pass. A check says "supported" if either is in the table.
  - Passes and stand-ins stay under their own spelling. A notice's selection and a filter on `/results` match only the spelling that's given, so a notice that selects "ESXi 8" leaves "ESXi8" to another notice.
  - The two are equally near as alternatives, and a setup that's published under both may take two of the five places.
- Versions are ordered by their names, with numbers by value. So 3.9 is before 3.10, and "3.0-beta" is after "3.0".

### Results and stand-ins
- A failure stands until a tester retracts it and gives a reason. A later pass doesn't cancel it, so a flaky test can't pass its way into the table. Any tester can retract any result, and it stays on record.
- A failure isn't borrowed. It counts only against the combination that was tested, which then lends nothing. Its neighbor can still borrow from another that passed. An excluded combination still lends its pass.
- Stand-ins neither chain nor combine. A borrowed pass differs from a real one in just one part, by one declaration. If A stands in for B and B for C, A says nothing about C.
- A stand-in may join any two versions on one axis, even of different systems. It's mutual only if the engineer says so, and each direction can be declared once.
- A batch's results are taken in order, each by how many are stored at that point, retracted ones too. Below 500,000, all are saved. From then on, a pass is skipped if its combination has an unretracted pass, however full the store is. Any other pass is saved while fewer than 700,000 are stored, and a failure while fewer than 800,000 are. After that, failures are refused for good.
- A skipped pass is answered with the id of its combination's newest unretracted pass. Its note isn't kept, and retracting that id retracts the earlier pass.
- A batch is saved whole or not at all, and gets 409 if a result doesn't fit. If the first such result is a pass, the message says that failures can be sent on their own. A version that isn't in the catalog gets its 400 first.

### Drafts and editions
- The draft gives each change one cause. A withdrawal is `failed` if it has a failure, even if it's excluded too, and is `excluded` only if it still has evidence.
- Each combination is in just one row. The rows are few, but not always the fewest possible.
- A draft's id changes just when its rows, the label of a combination that it adds or withdraws, the aliases that it would carry or the latest edition do. A draft that changes nothing can't be published.
- A withdrawn combination goes in the first notice whose selection matches it. A notice that's left with none is refused, and so is an `alias_reason` if no alias is dropped. Either is reported before a missing notice or `alias_reason`.

### Aliases
- An alias is validated and compared as a catalog name is. On one axis, a name is a version or one alias. A deleted alias's name is free at once, though customers get its published meaning until the next edition.
- An edition carries the current aliases of every version that its rows, or an earlier edition's, list. Customers' requests use only the latest edition's.
- An edition drops each alias that was deleted or now means another version, and that needs an `alias_reason`. One with a new meaning is also added, once that version is published. One that's declared again for the same version, in any spelling, is no change and keeps its published spelling. To respell it, drop it in one edition and add it in the next.
- A drop is shown only in `/table`, in `/editions/:number` and in a check that's typed with the alias. There it counts as a notice, unless the latest edition has the alias again, for the version that it meant when it was dropped.

### Checks and the form
- A check of an unsupported setup gives its latest notice, if it has one. Within an edition, a withdrawal comes before a dropped alias. It never says whether the setup failed or is just untested.
- The nearest alternative has the fewest different systems, then the fewest changed parts, then the fewest steps along the table's versions, and then the fewest downgrades. After that, one that keeps the host comes first, and then one that keeps the guest. Only then comes the newest host, then the newest guest, and then the newest product. A version's system is what comes before its first digit.
- A name is `unknown` to customers unless some edition has listed it or the latest has it as an alias, even if it's in the catalog.
- The form suggests the versions in the latest edition's rows, and their aliases. A version that's wholly withdrawn is still understood, but isn't suggested.
- `/find` takes a field with nothing visible in it as left out. `/check` and `/options` give 400 for an empty one. All three give 400 for a name of over 100 bytes, which `/find` does with its form.

### The page
- After the latest edition's notices, the page has those of earlier editions, newest first. It shows whole editions, ten at most, and stops before one that would take that section past 1,000 rows, or past 20,000 names, counting repeats and every name that a range stands for. If any are left out, it says so and links to `/editions`, even if none is shown. If no earlier edition has a notice, there's no such section.
- Ranges go by all that's been published so far, and by nothing else. So a version that's new in the table can split a range in an earlier notice, and 3.1, 3.2 and 3.3 show as "3.1 to 3.3" even if 3.2.1 failed and was never published.
- Names with another number after the version, such as "RHEL 9.0 x86_64", make no range.
- A version may be cataloged with " to " in its name, and then looks like a range.

### Staff
- An admin has no role by being one, but can give anyone a role, including themselves. They choose each person's first password. Someone who forgets theirs is removed and added again. An admin can't remove themselves or a later admin.
- What someone recorded or declared stays in force after they leave, and keeps their name.

### Limits
- Sizes: 100 bytes in a name, 1,000 bytes in a note or a reason, 1,000 results in a batch, and 1 to 1,000 items in a page of a list. Any other request has 64 KiB at most, which limits how many versions are added at once, and how many notices an edition has.
- Quotas, past which a write gets 409: 2,000 versions and 2,000 aliases on each axis, 1,000 exclusions, and 50 versions that one version stands in for.
- A filter that a route doesn't know is ignored.
- There's no draft while over 200,000 combinations have evidence, excluded ones too. Nothing can then be published, not even a withdrawal, until stand-ins are revoked or results retracted. A draft that's near that size takes seconds. If staff record something while it's being published, it's worked out again, and every other write waits for those seconds.
- An edition whose rows, notices and aliases take over 64 MiB gets 409 `edition_too_large`. That takes over 200,000 rows between them, with names of over 50 bytes. The manager can exclude the additions, and publish the withdrawals first.
- Editions stay in memory, and have no quota. With 1 GB and 100,000 combinations in 2,000 rows, an earlier build's draft gave 503 from edition 134, so nothing could be withdrawn. The log warns at half, and a restart with a larger `STET_MEMORY` lets the manager publish again.
