# Supported Configurations Table

This HTTP service tells a software company's customers which setups it supports. A setup, or *combination*, is a host, a guest system and a product version. The service turns private test results into a short public table, and never claims a combination that lacks evidence.

Engineers list the versions, and declare which may stand in for others and what else they're called. Testers record passes and failures. A combination is *approved* if it passed or borrows a pass through a stand-in, hasn't failed, and isn't excluded by a product manager. The approved combinations make up the *draft*, which a product manager reads and publishes as the next *edition*, with a notice for whatever it withdraws. Customers see only editions, so a new failure reaches them with the next one. They can check their own setup, and are offered the nearest supported ones.

NOTES.md has the exact rules and limits, and AGENTS.md is a guide to changing the code.

## Publishing a table
Build the server and start it:

```sh
stet build
ADMIN_NAME=admin ADMIN_PASSWORD='a long password' tmp/main
```

Then run this in another terminal. It adds one person with all three roles, records some evidence, publishes the draft, and checks a setup as a customer would.

```sh
field() { sed -E "s/.*\"$1\":\"([^\"]*)\".*/\1/"; }
api() { route=$1; shift; curl -s "127.0.0.1:8080$route" -H "Authorization: Bearer $token" "$@"; echo; }
log_in() { curl -s 127.0.0.1:8080/login --json "{\"name\":\"$1\",\"password\":\"$2\"}" | field token; }

token=$(log_in admin 'a long password')
api /staff --json '{"name":"ann","password":"another long one","roles":["tester","engineer","manager"]}'
token=$(log_in ann 'another long one')

api /versions --json '{"hosts":["ESXi 7","ESXi 8"],"guests":["Ubuntu 22.04","Ubuntu 24.04"],"products":["3.2"]}'
api /stand-ins --json '{"axis":"host","tested":"ESXi 8","covers":"ESXi 7","reason":"Same snapshot API"}'
api /aliases --json '{"axis":"host","alias":"vSphere 7","version":"ESXi 7"}'
api /results --json '{"results":[
  {"host":"ESXi 8","guest":"Ubuntu 22.04","product":"3.2","outcome":"pass"},
  {"host":"ESXi 8","guest":"Ubuntu 24.04","product":"3.2","outcome":"pass"},
  {"host":"ESXi 7","guest":"Ubuntu 24.04","product":"3.2","outcome":"fail","note":"Restore hangs"}]}'
api /editions --json "{\"draft\":\"$(api /draft | field id)\"}"

curl '127.0.0.1:8080/check?host=vsphere+7&guest=ubuntu+22.04&product=3.2'
```

The last command prints this:

```json
{"edition":1,"supported":true,"withdrawn":null,"alternatives":[],"unknown":[],"setup":{"host":"ESXi 7","guest":"Ubuntu 22.04","product":"3.2"}}
```

"vsphere 7" was read as ESXi 7, which borrows ESXi 8's pass. With Ubuntu 24.04 it isn't supported, since its own failure outweighs the borrowed pass. You can see the whole table at http://127.0.0.1:8080/.

The server listens on `HOST` and `PORT`, which default to 127.0.0.1 and 8080. It keeps its data in the folder that `DATA` names, or else in data/. Set `HOSTS` to its public names when you deploy it. The two admin settings are only needed on the first start. To replace an admin who has left or lost their password, start it with a new name in them. The new admin can then remove any earlier one.

## Routes
A *row* is `{hosts, guests, products}`, and stands for every combination of its three lists. A *selection* is `{host?, guest?, product?}`, where a part that's left out matches every version. An *alias* is `{axis, alias, version}`. Staff can use one at once wherever they refer to a version, and customers can once it's published.

| Who | Route | What it takes or gives |
|-|-|-|
| Anyone | `GET /` | The latest edition and recent editions' withdrawal notices, as a web page, with a form that leads to `/find` |
| | `GET /find?host=&guest=&product=` | A page that answers as `/check` does, or as `/options` does if a field is blank |
| | `GET /table`, `GET /editions/:number` | `{edition, published_at, rows, withdrawals: [{reason, rows}], aliases, dropped_aliases}`. A dropped alias also has the `reason` |
| | `GET /editions` | Each edition's number, date and withdrawal notices |
| | `GET /check?host=&guest=&product=` | `{edition, supported, withdrawn, alternatives: [{setup, changes}], unknown, setup}`. There are up to five alternatives. `unknown` lists the axes whose names the editions don't know, and `setup` has each part as it was read |
| | `GET /options` | Takes any of `host`, `guest` and `product`. Gives `{edition, setup, unknown, rows}`, with the supported combinations that match |
| | `POST /login` | Takes `{name, password}`, and gives a bearer `token` |
| Signed in | `POST /logout`, `PUT /me/password` | The second takes `{old_password, new_password}` |
| Any role | `GET /draft` | `{id, follows, rows, added: {tested, borrowed}, withdrawn: {failed, excluded, without_evidence}, aliases: {added, dropped}}` |
| | `GET /versions`, `/aliases`, `/results`, `/stand-ins`, `/exclusions` | Results can be filtered by `host`, `guest` and `product` |
| Tester | `POST /results` | `{results: [{host, guest, product, outcome, note?}]}`, where `outcome` is `pass` or `fail`. Gives `{ids, skipped}`: from 500,000 results on, a repeated pass is skipped |
| | `POST /results/:id/retraction` | `{reason}` |
| Engineer | `POST /versions` | `{hosts?, guests?, products?}`, to add to the catalog |
| | `POST /aliases`, `DELETE /aliases/:id` | An alias. A name that's already a version or an alias on its axis gets 409 `name_taken`, and so does cataloging an alias |
| | `POST /stand-ins`, `DELETE /stand-ins/:id` | `{axis, tested, covers, mutual?, reason}`. A pass with `tested` counts for `covers` |
| Manager | `POST /exclusions`, `DELETE /exclusions/:id` | `{selection, reason}`, to keep combinations out whatever the evidence |
| | `POST /editions` | `{draft, withdrawals?: [{selection?, reason}], alias_reason?}`, where `draft` is the draft's `id`, and `alias_reason` is for the aliases that it drops. **These reasons are public** |
| Admin | `GET /staff`, `POST /staff` | `{name, password, roles}` |
| | `PUT /staff/:id/roles`, `DELETE /staff/:id` | The first takes `{roles}` |

Lists other than the catalog come as `{items, next}`, and take `limit` and `from` (the last `next`). Errors are `{error, message}`. Publishing is refused with 409 `stale_draft`, `no_changes`, `unused_notice` or `notice_needed`, and the last lists the `unexplained` rows, which are none if only the `alias_reason` is missing. At the limits in NOTES.md, it's refused with `too_many_combinations` or `edition_too_large`. Send an `Idempotency-Key` header to make a write safe to retry. `GET /healthz` is a health check.

## Ranges on the pages
In the table, the withdrawal notices and the matching rows on `/find`, a *run* of versions takes one line, with its first and last names. A run is three or more names in a row in one cell, where:
- Each is the one before it with its last number one higher. Nothing else differs, apart from case and spacing. So 8.10 follows 8.9, 22.05 follows 22.04, and "ESXi 8.0 U2" follows "ESXi 8.0 U1".
- No other version that any edition has listed on that axis comes between them.

| The cell has | Its lines |
|-|-|
| RHEL 8.6, 8.7, 8.8, 8.9 and 8.10 | "RHEL 8.6 to RHEL 8.10" |
| RHEL 8.6, 8.8, 8.9, 8.10 and 9.0 | "RHEL 8.6", "RHEL 8.8 to RHEL 8.10" and "RHEL 9.0" |
| Ubuntu 20.04, 22.04 and 24.04 | One each, since a range would seem to include 22.10 |
| 3.1, 3.2 and 3.3, where some edition has listed 3.2.1 | One each, since a range would seem to include 3.2.1 |

A range includes only the names that it counts through, and the pages say so. The JSON, the form and the alternatives always have single names, and a range that's typed in is read as one name.

## What's proved
`stet prove` shows that these hold for all inputs. They're about the code that works out an answer, and say nothing of a request that panics or runs out of time or memory. They trust the store for what it holds, and that a request never writes to older data than it read. Editions that are already on disk aren't checked again.

- **The draft's rows expand to exactly the approved combinations.** A failure or an exclusion counts under any spelling, and a pass only under its own. Each addition and withdrawal is shown under the right label, and there's a draft unless over 200,000 combinations have evidence.
- **An edition has exactly the combinations that are approved when it's saved,** and the declared aliases of the versions that have been published. Its contents have the draft id that the manager sent. Only `POST /editions` adds one, and none is ever changed.
- **An edition's notices name exactly the combinations that it withdraws,** each under the first notice that matches it. Every published alias keeps its meaning or is listed as dropped. A current draft that changes something is refused only if its notices or `alias_reason` are at fault, or the store can't save it.
- **A check says "supported" exactly when the latest edition has the setup,** with aliases read as their versions. Otherwise it gives the latest notice, the unknown parts, and five different supported setups, or all if there are fewer. What was once called supported still is, or gets a later notice. The rows of `/options` are exactly the supported combinations that match.
- **An accepted batch loses no failure,** and skipping a pass leaves the same combinations in the draft. A batch of failures is refused only if it doesn't fit, or the store can't save it. A result can only be retracted, once.
- **A range adds and loses no name,** and never spans a published version that its cell lacks.
- **Only the right role changes each kind of data.** Every route needs a sign-in, apart from logging in, the health check and the seven for customers. The routes in src/customers.stet can read only the editions.

## What's checked as it runs
Before any change is saved, the server checks the quotas, that each name is spelled as in the catalog, that no name has two meanings, and that each new reason can be seen. Each draft is checked for an alias with a published version's name, and the proof that support never ends silently relies on that. Publishing checks that the notices were written against the latest edition.

## What's only tested
- **The edges of the service.** These are passing a request to the proved code, saving what it sent, and writing the JSON and the pages. So are who may read what, that no public reply says who published, that a removed person loses access, and that the seven customers' routes stay in src/customers.stet. Nothing checks what a reply's timing gives away.
- **Names.** The tests cover which spellings are the same, how names are ordered, which ones count up, and that the pages make each run one range from all the published versions.
- **Drafts.** The tests show that the rows are few and don't overlap, and that the id changes just when the draft does. They also cover which passes are skipped and with what id, and the lists of added and dropped aliases, with their order and spelling.
- **Alternatives.** The search is proved to miss none that's nearer by the distances that it's given. Measuring those distances and keeping the reply in order are only tested, as are `setup` in a check and `setup` and `unknown` in `/options`.
- **Races, retries, crashes, disk faults and stores from earlier releases.**

`stet test` runs the tests, which include comparing the whole server with a plain model on generated histories. With `--scripts`, it also runs the built server at its limits.
