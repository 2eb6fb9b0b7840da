# Supported Configurations Table

An HTTP service that turns private test results into a short public table of supported combinations of host, guest system and product version. Testers record results, engineers declare which versions stand in for others and what else they're called, a product manager publishes editions, and customers check their setup. NOTES.md has the rules, and the questions that SPEC.md left open.

## Running it
    stet build
    ADMIN_NAME=admin ADMIN_PASSWORD='a long password' tmp/main

It listens on `HOST` and `PORT` (127.0.0.1:8080), and keeps its data in `DATA` (data/). Set `HOSTS` to its public names when you deploy it. The two admin settings are only needed on the first start. To replace an admin who has left or lost their password, start it with a new name in them. The new admin can then remove any earlier one.

This goes from nothing to a published table, with one person in all three roles:

```sh
field() { sed -E "s/.*\"$1\":\"([^\"]*)\".*/\1/"; }
api() { path=$1; shift; curl -s "127.0.0.1:8080$path" -H "Authorization: Bearer $token" "$@"; echo; }
log_in() { curl -s 127.0.0.1:8080/login --json "{\"name\":\"$1\",\"password\":\"$2\"}" | field token; }

token=$(log_in admin 'a long password')
api /staff --json '{"name":"ann","password":"another long one","roles":["tester","engineer","manager"]}'
token=$(log_in ann 'another long one')

api /versions --json '{"hosts":["ESXi 7","ESXi 8"],"guests":["Ubuntu 22.04","Ubuntu 24.04"],"products":["3.2"]}'
api /stand-ins --json '{"axis":"host","tested":"ESXi 8","covers":"ESXi 7","reason":"Same snapshot API"}'
api /aliases --json '{"axis":"host","alias":"vSphere 7","version":"ESXi 7"}'
api /results --json '{"results":[
  {"host":"ESXi 8","guest":"Ubuntu 22.04","product":"3.2","outcome":"pass"},
  {"host":"ESXi 8","guest":"Ubuntu 24.04","product":"3.2","outcome":"pass"},
  {"host":"ESXi 7","guest":"Ubuntu 24.04","product":"3.2","outcome":"fail","note":"Restore hangs"}]}'
api /editions --json "{\"draft\":\"$(api /draft | field id)\"}"

curl '127.0.0.1:8080/check?host=esxi+7&guest=ubuntu+24.04&product=3.2'
curl '127.0.0.1:8080/options?host=vsphere+7'
```

## Routes
A *row* is `{hosts, guests, products}`, and stands for every combination of its three lists. A *selection* is `{host?, guest?, product?}`, where a part that's left out matches every version. An *alias* is `{axis, alias, version}`. Staff can use one at once wherever they refer to a version, and customers can once it's published.

| Who | Route | What it takes or gives |
|-|-|-|
| Anyone | `GET /` | The latest edition and recent editions' withdrawal notices, as a web page, with a form that leads to `/find` |
| | `GET /find?host=&guest=&product=` | A page that answers as `/check` does, or as `/options` does if a field is blank |
| | `GET /table`, `GET /editions/:number` | `{edition, published_at, rows, withdrawals: [{reason, rows}], aliases, dropped_aliases}`. A dropped alias also has the `reason` |
| | `GET /editions` | Each edition's number, date and withdrawal notices |
| | `GET /check?host=&guest=&product=` | `{edition, supported, withdrawn, alternatives: [{setup, changes}], unknown, setup}`. `unknown` lists the axes whose names the editions don't know, and `setup` has each part as it was read |
| | `GET /options` | Takes any of `host`, `guest` and `product`. Gives `{edition, setup, unknown, rows}`, with the supported combinations that match |
| | `POST /login` | Takes `{name, password}`, and gives a bearer `token` |
| Signed in | `POST /logout`, `PUT /me/password` | The second takes `{old_password, new_password}` |
| Any role | `GET /draft` | `{id, follows, rows, added: {tested, borrowed}, withdrawn: {failed, excluded, without_evidence}, aliases: {added, dropped}}` |
| | `GET /versions`, `/aliases`, `/results`, `/stand-ins`, `/exclusions` | Results can be filtered by `host`, `guest` and `product` |
| Tester | `POST /results` | `{results: [{host, guest, product, outcome, note?}]}`, where `outcome` is `pass` or `fail`. Gives `{ids, skipped}`: from 500,000 results on, a repeated pass is skipped |
| | `POST /results/:id/retraction` | `{reason}` |
| Engineer | `POST /versions` | `{hosts?, guests?, products?}`, to add to the catalog |
| | `POST /aliases`, `DELETE /aliases/:id` | An alias. A name that's already a version or an alias on its axis gets 409 `name_taken`, and so does cataloging an alias |
| | `POST /stand-ins`, `DELETE /stand-ins/:id` | `{axis, tested, covers, mutual?, reason}`. A pass with `tested` counts for `covers` |
| Manager | `POST /exclusions`, `DELETE /exclusions/:id` | `{selection, reason}`, to keep combinations out whatever the evidence |
| | `POST /editions` | `{draft, withdrawals?: [{selection?, reason}], alias_reason?}`, where `draft` is the draft's `id`, and `alias_reason` is for the aliases that it drops. **These reasons are public** |
| Admin | `GET /staff`, `POST /staff` | `{name, password, roles}` |
| | `PUT /staff/:id/roles`, `DELETE /staff/:id` | The first takes `{roles}` |

Lists other than the catalog come as `{items, next}`, and take `limit` and `from` (the last `next`). Errors are `{error, message}`. Publishing is refused with 409 `stale_draft`, `no_changes`, `unused_notice` or `notice_needed`, and the last lists the `unexplained` rows, which are none if only the `alias_reason` is missing. At the limits in NOTES.md, it's refused with `too_many_combinations` or `edition_too_large`. Send an `Idempotency-Key` header to make a write safe to retry. `GET /healthz` is a health check.

## Ranges on the pages
In the table, the withdrawal notices and the matching rows on `/find`, a *run* of versions takes one line, with its first and last names. A run is three or more names in a row in one cell, where:
- Each is the one before it with its last number one higher. Nothing else differs, apart from case and spacing. So 8.10 follows 8.9, 22.05 follows 22.04, and "ESXi 8.0 U2" follows "ESXi 8.0 U1".
- No other version that any edition has listed on that axis comes between them.

| The cell has | Its lines |
|-|-|
| RHEL 8.6, 8.7, 8.8, 8.9 and 8.10 | "RHEL 8.6 to RHEL 8.10" |
| RHEL 8.6, 8.8, 8.9, 8.10 and 9.0 | "RHEL 8.6", "RHEL 8.8 to RHEL 8.10" and "RHEL 9.0" |
| Ubuntu 20.04, 22.04 and 24.04 | One each, since a range would seem to include 22.10 |
| 3.1, 3.2 and 3.3, where some edition has listed 3.2.1 | One each, since a range would seem to include 3.2.1 |

A range includes only the names that it counts through, and the pages say so. The JSON, the form and the alternatives always have single names.

## What's proved
These hold for all inputs, within these limits:
- They say nothing of a request that panics or runs out of time or memory.
- They're about the code that works out an answer. Passing a request to that code, and writing its answer as JSON or as a page, are only tested.
- Where they say that something is accepted, the store may still refuse to save it, as when an edition is too large or a check in the next section fails.
- They trust the store for what it holds, and that a request never writes to older data than it read. Editions that are already on disk aren't checked again.
- Which spellings count as the same name is only tested.

**A batch of results** (src/batches.stet)
- If it's accepted, each failure is saved as it was sent, under a new id that the reply gives. Each pass is saved likewise, or is answered with the id of an unretracted pass of the same combination. Which passes are skipped, and that the id is the newest such pass's, are only tested.
- Skipping a pass leaves the draft with the same combinations as saving it would have, at that moment.
- Failures that are sent on their own are accepted if they fit within 800,000 results.

**The draft** (src/draft.stet, `view_draft` in src/publishing.stet)
- Its rows expand to exactly the approved combinations: those that have no failure, aren't excluded, and either passed or are one declared stand-in away from one that passed and has no failure. Retracted results don't count. A failure or an exclusion counts under any spelling, and a pass only under its own. So grouping adds and loses nothing, and a direct failure outweighs any pass.
- It shows every combination that it would add or withdraw, each under the right label. `tested` has a pass of its own and `borrowed` has none. `failed` has a failure, `excluded` still has evidence, and `without_evidence` has neither.
- It's refused for its size exactly when over 200,000 combinations have evidence.

**Publishing** (src/approval.stet, src/withdrawals.stet, src/main.stet)
- Only `POST /editions` adds an edition. It has exactly the combinations that are approved when it's saved, even if staff record something while it's being published. A later failure doesn't reach customers until the next edition.
- Its rows and aliases, with the labels that its changes have as it's saved, have the draft id that the manager sent. That drafts with different rows, labels or aliases have different ids is only tested.
- It carries exactly the declared aliases of the versions that it or an earlier edition lists. Each of the previous edition's aliases keeps its meaning, or is listed as dropped, with the version that it meant. Their order and spelling, that no other is listed as dropped, and the draft's lists of aliases are only tested.
- Each withdrawn combination is in the first of the manager's notices that matches it, with that notice's reason.
- Publishing is accepted if all of these hold:
  - The id is the current draft's, and that draft adds or withdraws a combination, or changes the aliases.
  - The notices name only cataloged versions or their aliases, cover every withdrawal, and are all used.
  - There's an `alias_reason` if an alias is dropped, and none otherwise.
- If it's refused for an unused or missing withdrawal notice, the refusal names the notice or the rows at fault.

**Every route** (`State.rules` in src/state.stet)
- No edition's number is skipped. Each edition's notices name exactly the combinations that the one before had and it lacks.
- Only testers change results, only engineers change stand-ins or aliases or add versions, only managers change exclusions or publish, and only admins change roles. No version or edition is ever changed or removed, and a result can only be retracted, once. These are also checked before each change is saved.

**A check** (src/checks.stet, src/readings.stet, src/options.stet, src/nearest.stet)
- It says "supported" exactly when the latest edition has the setup, with each of that edition's aliases read as its version.
- Otherwise it gives the latest notice that names that setup or drops an alias that it was typed with, preferring the first kind within an edition. A drop doesn't count while that name again means the version that it did. It gives none only if there's none.
- So if a check of what was typed ever said "supported", it still does, or gives a later edition's notice. This needs no alias to have the name of a published version, which is checked for every draft.
- For an unsupported setup, `unknown` has just the parts that no edition has listed and that aren't aliases in the latest. For a supported one it's empty. `setup` is only tested.
- An unsupported setup gets five different alternatives from the latest edition, or all that it has if there are fewer, each with the parts that it changes. Two spellings of one setup count as two.
- The search for them misses none that's nearer, by the distances that it's given. Measuring those distances, what counts most in them, and that the reply keeps the nearest first are only tested.
- The rows of `/options` expand to exactly the latest edition's combinations that have the given parts, with aliases read in the same way. Its `setup` and `unknown` are only tested.

**Ranges** (src/ranges.stet)
- Splitting a cell into lines adds, loses and reorders no name. Each line is one name, or a range of three or more that count up.
- A range never spans a published version that its cell lacks. It can span one that was never published, even one that failed, as "3.1 to 3.3" does 3.2.1.
- These are only tested: which names count up and how they're ordered, that each run becomes one whole range, and that the pages use the full list of published versions.

**What outsiders can see** (src/main.stet, src/customers.stet)
- Every route needs a sign-in, apart from logging in, the health check and the seven that show editions or check a setup.
- The routes in src/customers.stet can read only the editions. So none of their replies or refusals can depend on results, stand-ins, exclusions, unpublished aliases, the draft or the catalog. This says nothing of how long a reply takes.
- All seven are in that file today, but no proof keeps them there.

## What's checked as it runs, or only tested
- Every change is checked, before it's saved, for the quotas, including that passes leave the last 100,000 places free, that it spells each name as the catalog does, that no name is two aliases or both an alias and a version, and that each new reason has a visible character. Publishing also checks that the notices were written against the latest edition.
- A plain model of the rules is compared with the whole server over generated histories, with crashes. It covers the draft's rows, labels and aliases, the table and its ranges, its notices, checks and options. Another is compared with the lines of drawn cells that have gaps.
- The server is run with and without some unpublished data, and has to answer outsiders alike. That includes someone who's signed in but has no role.
- Only tested: that each route saves what it was sent, with an alias read as its version, and passes its inputs to the proved code; that the table's routes send the stored edition, and don't say who published it; which staff may read what, and that removing someone ends their access; that a draft's id changes with its rows, labels or aliases and only then, which rests on SHA-256 and on the same combinations always giving the same rows; races, retries and disk failures; matching and ordering names; that the rows are few and don't overlap; and the JSON and the pages.
- slow/republishing.sh adds a route that republishes old rows to a copy of the project, and checks that the copy isn't proved. Run it by hand after changing the claims in src/main.stet.
- test/earlier_data is a store that an earlier release wrote, with invisible reasons. A test opens it and publishes again.
- test/two_spellings is another, whose catalog has both "ESXi 8" and "ESXi8". The draft's labels are also compared with a plain model on drawn catalogs of that kind.
- test/full_store.stet and test/quotas.stet fill the built server's store. The second compares it with a plain model on drawn batches around each quota of results.
- test/run.stet runs the built server with the most results and combinations that it allows, and test/most_aliases.stet with the most aliases.
- slow/largest_edition.stet publishes the largest editions, with the longest names. It takes over a minute, so run it by hand, after `stet build`:

      DATA=$(mktemp -d) PROGRAM=$PWD/tmp/main URL=http://127.0.0.1:8080 stet run slow/largest_edition.stet
