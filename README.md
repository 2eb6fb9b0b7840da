# Supported Configurations Table

An HTTP service that turns private test results into a short public table of supported combinations of host, guest system and product version. Testers record results, engineers declare which versions stand in for others, a product manager publishes editions, and customers check their setup. NOTES.md has the rules, and the questions that SPEC.md left open.

## Running it
    stet build
    ADMIN_NAME=admin ADMIN_PASSWORD='a long password' tmp/main

It listens on `HOST` and `PORT` (127.0.0.1:8080), and keeps its data in `DATA` (data/). Set `HOSTS` to its public names when you deploy it. The two admin settings are only needed on the first start.

This goes from nothing to a published table, with one person in all three roles:

```sh
field() { sed -E "s/.*\"$1\":\"([^\"]*)\".*/\1/"; }
api() { path=$1; shift; curl -s "127.0.0.1:8080$path" -H "Authorization: Bearer $token" "$@"; echo; }
log_in() { curl -s 127.0.0.1:8080/login --json "{\"name\":\"$1\",\"password\":\"$2\"}" | field token; }

token=$(log_in admin 'a long password')
api /staff --json '{"name":"ann","password":"another long one","roles":["tester","engineer","manager"]}'
token=$(log_in ann 'another long one')

api /versions --json '{"hosts":["ESXi 7","ESXi 8"],"guests":["Ubuntu 22.04","Ubuntu 24.04"],"products":["3.2"]}'
api /stand-ins --json '{"axis":"host","tested":"ESXi 8","covers":"ESXi 7","reason":"Same snapshot API"}'
api /results --json '{"results":[
  {"host":"ESXi 8","guest":"Ubuntu 22.04","product":"3.2","outcome":"pass"},
  {"host":"ESXi 8","guest":"Ubuntu 24.04","product":"3.2","outcome":"pass"},
  {"host":"ESXi 7","guest":"Ubuntu 24.04","product":"3.2","outcome":"fail","note":"Restore hangs"}]}'
api /editions --json "{\"draft\":\"$(api /draft | field id)\"}"

curl '127.0.0.1:8080/check?host=esxi+7&guest=ubuntu+24.04&product=3.2'
```

## Routes
A *row* is `{hosts, guests, products}`, and stands for every combination of its three lists. A *selection* is `{host?, guest?, product?}`, where a part that's left out matches every version.

| Who | Route | What it takes or gives |
|-|-|-|
| Anyone | `GET /` | The latest edition, as a web page |
| | `GET /table`, `GET /editions/:number` | `{edition, published_at, rows, withdrawals: [{reason, rows}]}` |
| | `GET /editions` | Each edition's number, date and withdrawal notices |
| | `GET /check?host=&guest=&product=` | `{edition, supported, withdrawn, alternatives: [{setup, changes}]}` |
| | `POST /login` | Takes `{name, password}`, and gives a bearer `token` |
| Signed in | `POST /logout`, `PUT /me/password` | The second takes `{old_password, new_password}` |
| Any role | `GET /draft` | `{id, follows, rows, added: {tested, borrowed}, withdrawn: {failed, excluded, without_evidence}}` |
| | `GET /versions`, `/results`, `/stand-ins`, `/exclusions` | Results can be filtered by `host`, `guest` and `product` |
| Tester | `POST /results` | `{results: [{host, guest, product, outcome, note?}]}`, where `outcome` is `pass` or `fail` |
| | `POST /results/:id/retraction` | `{reason}` |
| Engineer | `POST /versions` | `{hosts?, guests?, products?}`, to add to the catalog |
| | `POST /stand-ins`, `DELETE /stand-ins/:id` | `{axis, tested, covers, mutual?, reason}`. A pass with `tested` counts for `covers` |
| Manager | `POST /exclusions`, `DELETE /exclusions/:id` | `{selection, reason}`, to keep combinations out whatever the evidence |
| | `POST /editions` | `{draft, withdrawals?: [{selection?, reason}]}`, where `draft` is the draft's `id`. **These reasons are public** |
| Admin | `GET /staff`, `POST /staff` | `{name, password, roles}` |
| | `PUT /staff/:id/roles`, `DELETE /staff/:id` | The first takes `{roles}` |

Lists other than the catalog come as `{items, next}`, and take `limit` and `from` (the last `next`). Errors are `{error, message}`. Publishing is refused with 409 `stale_draft`, `no_changes`, `unused_notice` or `notice_needed`, and the last lists the `unexplained` rows. Send an `Idempotency-Key` header to make a write safe to retry. `GET /healthz` is a health check.

## What's proved
These hold for all inputs, taking the store's word for what it holds.
- A draft's rows, and the rows that are prepared for publishing, expand to exactly the approved combinations: those that have no failure, aren't excluded, and either passed or are one declared stand-in away from one that passed and has no failure. Retracted results don't count. So grouping adds and loses nothing, and a direct failure outweighs any pass.
- A draft's additions and withdrawals, each taken together, are exactly how it differs from the table that it's compared with.
- A new edition's notices name every combination that the one before had and it lacks, and no other. Publishing changes no earlier edition. (That the notices were written against the latest edition is checked on every call.)
- Given the catalog's spelling of a setup, a check says "supported" exactly when the latest edition's rows have it, and every alternative is in those rows.

## What's checked as it runs, or only tested
- Every change is checked, before it's saved, for the role that it needs, for the quotas, and that it rewrites no result, version or edition.
- A plain model of the rules is compared with the whole server over generated histories, with crashes.
- Only tested: that a draft or an edition is refused only when it should be; that what's published is the draft that the manager saw, even when requests race or the disk fails; that outsiders learn nothing unpublished; who may read what; matching and ordering names; the cause given for each change in a draft, and which reason a notice or a check gives; that the alternatives are the nearest; that the rows are few and don't overlap; and the JSON and the page.
- test/run.stet runs the built server with the most results and combinations that it allows.
