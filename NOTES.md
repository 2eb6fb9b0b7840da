# Notes

## Open questions
- **Should a notice's selection, or a filter on `/results`, match every spelling of a version?** They match only the spelling that's given, which matters only if a catalog from an earlier release has two. So when a failure withdraws both, a notice that selects "ESXi 8" leaves "ESXi8" to another notice, and `/results?host=ESXi8` doesn't list a failure that was saved under "ESXi 8". A notice that doesn't select by that axis covers both.

## Rules that must always hold
1. We never claim a combination unless it passed, or borrows a pass by a declared stand-in.
2. A direct failure outweighs any pass, however either one spells the version.
3. Expanding the published rows gives exactly the approved combinations. Grouping adds none and loses none.
4. Support never disappears between editions without a withdrawal notice that names the affected combinations.
5. What's published is the draft that the product manager saw, labels included, and it never changes afterward.
6. Customers learn nothing about test results, stand-ins or drafts, beyond what has been published.
7. Only testers record results, only engineers declare stand-ins and aliases, and only product managers publish.
8. Passes never take the last 100,000 places for results, and a failure that was accepted is always on record.
9. Skipping a pass never makes the draft differ from what saving it would have given at that moment.
10. Every edition holds exactly the combinations that were approved when it was saved.
11. An alias never adds support or hides a failure: it's answered as the version that it means.
12. A setup that a check once called supported, however it was typed, is still supported or comes with a later notice.
13. Customers learn nothing of an alias or a version until it's published.
14. A range stands for exactly the names that it replaces, and never spans a published version that its cell lacks.
15. A range is only a way of showing names on a page. It's in no JSON reply, and no draft's id depends on it.
16. A name is always shown as plain text, in a range or out of one.

## Other rules
- A failure stands until a tester retracts it and gives a reason. A later pass doesn't cancel it, so a flaky test can't pass its way into the table.
- A failure isn't borrowed. It counts only against the combination that was tested, which then lends nothing. Its neighbor can still borrow from another that passed.
- A new failure shows in the draft as a withdrawal, and customers see it with its notice in the next edition. Until then the table still claims that combination.
- Stand-ins neither chain nor combine. A borrowed pass differs from a real one in just one part, by one declaration. If A stands in for B and B for C, A says nothing about C. A stand-in is mutual only if the engineer says so.
- A combination is "approved" if it has evidence, isn't excluded by a product manager, and was in the draft that a product manager published.
- Staff can only name versions that an engineer has put in the catalog, by those names or by their current aliases, so that a misspelled failure can't be missed. The catalog's name is what's saved. A version keeps its first spelling, and is never removed.
- Names that differ only in case, spacing or invisible characters are the same version, so "esxi8" is "ESXi 8". A space counts only between two digits. "ESXi 8" and "ESXi 8.0" are different versions. A control character is invisible, or is a space if it's spacing, as a tab is. Neither it nor any other invisible character can be cataloged.
- Look-alike names are different versions. "ESXi-8", or "ESXi 8" with a Cyrillic E, can be cataloged beside "ESXi 8", and a failure under one doesn't count against the other.
- If a catalog from an earlier release has two spellings of one version, a failure or an exclusion under either counts against both, whenever it was saved, and no spelling of a failed combination lends a pass. Passes and stand-ins stay under their own spelling, and a check says "supported" if either is in the table.
- Versions are ordered by their names, with numbers by value. So 3.9 is before 3.10, and "3.0-beta" is after "3.0".
- An alias is validated and compared as a catalog name is. On one axis, a name is a version or one alias, and whichever comes second gets 409. A deleted alias's name is free at once, though customers get its published meaning until the next edition.
- An edition carries the current aliases of every version that its rows, or an earlier edition's, list. Customers' requests use only the latest edition's.
- An alias that now means another version is both dropped and added, or just dropped while that version is unpublished. Dropping any needs an `alias_reason`, which is refused if none is dropped. An unused notice or `alias_reason` is reported before a missing one.
- An alias that's deleted, and declared again for the same version with other case or spacing, is no change, and editions keep its published spelling. To respell it, drop it in one edition and add it in the next.
- The page and `GET /editions` don't list dropped aliases. A drop is in `/table`, in `/editions/:number` and in a check that uses the alias.
- A batch of results is saved whole or not at all. Any tester can retract any result, and it stays on record.
- A batch's results are taken in order, each by how many are stored at that point, retracted ones too. Below 500,000, all are saved. From then on, a pass is skipped if its combination has an unretracted pass, however full the store is. Any other pass is saved while fewer than 700,000 are stored, and a failure while fewer than 800,000 are. After that, failures are refused for good.
- A skipped pass is answered with the id of its combination's newest unretracted pass. Its note isn't kept, and retracting that id retracts the earlier pass.
- A batch with a result that doesn't fit gets 409. If the first such result is a pass, the message says that failures can be sent on their own. A version that isn't in the catalog gets its 400 first.
- A stand-in may join any two versions on one axis, even of different systems. Each direction can be declared once.
- An excluded combination still lends its pass.
- The draft gives each change one cause. A withdrawal is `failed` if it has a failure, even if it's excluded too, and is `excluded` only if it still has evidence.
- Each combination is in just one row. The rows are few, but not always the fewest possible.
- A draft's id changes just when its rows, the label of a combination that it adds or withdraws, the aliases that it would carry or the latest edition do. A draft that changes nothing can't be published.
- A withdrawn combination goes in the first notice whose selection matches it. A notice that's left with none is refused.
- After the latest edition's notices, the page has those of earlier editions, newest first. It shows whole editions, ten at most, and stops before one that would take that section past 1,000 rows, or past 20,000 names, counting repeats and every name that a range stands for. If any are left out, it says so and links to `/editions`, even if none is shown. If no earlier edition has a notice, there's no such section.
- Versions whose numbers skip keep their own lines, as Windows Server 2016, 2019 and 2022 do, since the editions can't tell a number that never existed from one that failed.
- A version that no edition has listed doesn't split a range, since that would give it away. So 3.1, 3.2 and 3.3 show as "3.1 to 3.3" even if 3.2.1 failed. The pages say that a range only counts up its last number.
- Ranges go by all that's been published so far, so a version that's new in the table can split a range in an earlier notice.
- A range that's typed in is read as any other name is. A version may be cataloged with " to " in its name, and then looks like a range on the pages.
- A check of an unsupported setup gives its latest withdrawal notice, if it has one, and up to five alternatives. It never says whether the setup failed or is just untested.
- If the setup is typed with an alias that some edition dropped, that drop counts as a notice, unless the latest edition has the alias again, for the version that it meant when it was dropped. The latest edition wins, and within one, an ordinary notice does.
- A name is `unknown` to customers unless some edition has listed it or the latest has it as an alias, even if it's in the catalog.
- The form suggests the versions in the latest edition's rows, and their aliases. A version that's wholly withdrawn is still understood, but isn't suggested.
- `/find` takes a field with nothing visible in it as left out. `/check` and `/options` give 400 for an empty one. All three give 400 for a name of over 100 bytes, which `/find` does with its form.
- The nearest alternative has the fewest different systems, then the fewest changed parts, then the fewest steps along the table's versions, and then the fewest downgrades. After that, one that keeps the host comes first, and then one that keeps the guest. Only then comes the newest host, then the newest guest, and then the newest product. Two spellings of a version are equally near, and a setup that's published under both may be offered under both. A version's system is what comes before its first digit.
- An admin has no role by being one, but can give anyone a role, including themselves. They choose each person's first password. Someone who forgets theirs is removed and added again. An admin can't remove themselves or a later admin.
- What someone recorded or declared stays in force after they leave.
- A new reason gets 400 if it has only spaces and characters that are too invisible for a name, which include control characters. One that's already saved stays as it is.
- Sizes: 100 bytes in a name, 1,000 bytes in a note or a reason, and 1,000 results in a batch. Any other request has 64 KiB at most, which limits how many versions are added at once, and how many notices an edition has.
- Quotas, past which a write gets 409: 2,000 versions and 2,000 aliases on each axis, 1,000 exclusions, and 50 versions that one version stands in for.
- There's no draft while over 200,000 combinations have evidence, excluded ones too. Nothing can then be published, not even a withdrawal, until stand-ins are revoked or results retracted. A draft that's near that size takes seconds. If staff record something while it's being published, it's worked out again, and every other write waits for those seconds.
- An edition whose rows, notices and aliases take over 64 MiB gets 409 `edition_too_large`. That takes over 200,000 rows between them, with names of over 50 bytes. The manager can exclude the additions, and publish the withdrawals first.
