# Reviews

## 2027-01-07, at af4e552
Two small bugs. I found no combination published without evidence, no silent withdrawal, no leak and no panic.

### What I tried
All of it was over HTTP, against the built server.
- Eight random histories with kills and restarts (122 editions and 732 checks), compared with a model of my own: the table, aliases, notices, checks, alternatives, `/options`, and the pages with their ranges expanded again.
- Ranges and names: carries, leading zeros, 99 digits, markup, accents, Hebrew, and invisible and control characters. Malformed, repeated and misspelled fields.
- The staff routes as a stranger and in each role, a replaced admin, 12 managers publishing at once, 12 retries with one key, and a version racing an alias for a name.
- Kills during writes, which lost no accepted result and split no batch. A second server on the same folder is refused, and a linked folder opens. A journal that's cut short after a clean stop is refused. One that's cut after a kill opens without the writes that were cut off, and logs only its torn last line.
- 800,000 results with the longest notes, 200,000 scattered combinations with the longest names, and 1,000 exclusions. The slowest request that I timed took 5 seconds.

### Bugs, worst first
**1. A control character in a typed name makes a supported setup unsupported.**
- Input: publish ESXi 7, Debian 11 and 3.2. Then `GET /check?host=ESXi+7%7F&guest=Debian+11&product=3.2`. U+0000, U+0002, U+001B and U+009D do the same.
- Right answer: supported, as it is with a zero-width space. NOTES.md says that names that differ only in invisible characters are the same version, and that the characters "too invisible for a name" include control characters. `/find` itself takes a field of `%7F` alone as blank.
- What it did: `supported` is false, `unknown` is `["host"]`, and the first alternative is the customer's own setup, with the host marked as changed. `/find` says the same. A withdrawn setup that's typed this way gets no notice.

**2. Between equally near alternatives, a newer host wins over keeping the guest.**
- Input: publish just (ESXi 7, Debian 11, 3.2) and (ESXi 8, Debian 12, 3.1). Then `GET /check?host=KVM&guest=Debian+11&product=3.1`.
- Right answer: ESXi 7 first. Each has one other system, two changes, one step and no downgrade. After those, NOTES.md "keeps the host and then the guest, and takes the newest". Neither keeps the host, and only ESXi 7 keeps the guest.
- What it did: it put ESXi 8 with Debian 12 first. Ties came out differently from NOTES.md's order in 5 of the 732 random checks.

### For the owner to decide
README.md or NOTES.md allows each of these. I saw each, and each could hurt a user.
- **A range can seem to cover a failure.** With 3.2.1 failed and never published, the table says "3.1 to 3.3". Only the sentence above the table, or a check, tells a customer on 3.2.1 otherwise.
- **A name can pass for a range.** A product cataloged as "3.1 to 3.3" is shown just as a range is, in a row from which 3.2 was withdrawn for a failure.
- **Names that end in another number never make a range.** "RHEL 9.0 x86_64" through "RHEL 9.4 x86_64" take five lines, and "Debian 10 (64-bit)" through "Debian 12 (64-bit)" take three, though the ticket asks for a range for a run of one system. Nor do 8.6, 8.7 and 8.8 make one, once "8.6 EUS" and "8.7 EUS" are published.

Earlier tickets settled these four, and they behave as NOTES.md says:
- A check says "supported" after a failure is recorded, until the next edition.
- A failure under the look-alike "ESXi-8" leaves "ESXi 8" supported.
- At 800,000 results, a failure of a published combination is refused.
- One stand-in that takes the evidence past 200,000 combinations leaves no draft, so a waiting withdrawal can't be published until it's revoked.

### Noticed
A restart with the same `ADMIN_NAME` logs "no working admin has the admin's name", and advises adding another, though that admin still logs in and adds staff. It's the server library's log line, so I don't count it as a bug.

## 2027-01-07, at 4a45d08
A second review of the same code, of what the first left out. Two more small bugs, both only in a store whose catalog has two spellings of one version. The two above are still open. In a store that today's program began, I found no bug.

### What I tried
All of it was over HTTP, against the built server.
- Upgrades. I built d024ec0 and 8ae0c8a, and opened their stores with today's program. Four random histories from 8ae0c8a gave the same 1,212 JSON replies before and after. The stores from d024ec0 had two spellings of a host, or an invisible name.
- Long histories: 231 editions that add and withdraw 196,000 combinations by turns (a check then took 0.3 seconds), and editions until memory ran out.
- The most work for a draft: 195,000 passes, with every version standing in for 50, and then 1,000 exclusions. Publishing while a tester recorded took 17 seconds at most, and held the tester for 7. An edition with 1,200 notices took 3.
- 48 customers at once on a table of 195,000 combinations, a third of them asking `/find` for all of it. All got 200, the slowest in 19 seconds.
- Paging through 685,521 results, which lost and repeated none, and a filter that matches only the oldest and the newest.
- Idempotency keys with another body, path or person, after a change of roles, and on a publication of 20 MB. Three admins in turn, with up to 150 staff. Password changes, odd staff names, links with tracking fields, and an edition with no rows.

### Bugs, worst first
Both begin with a store in which the build of d024ec0 cataloged the hosts "ESXi 8" and "ESXi8", the guest Debian 11, and the products that are named below. NOTES.md allows for such a catalog. All the rest is done with today's program.

**1. With two spellings of a host, the nearest alternative isn't first.**
- Input: with Debian 11, record a pass for "ESXi 8" on 3.2, and then passes for "ESXi8" on 3.1 and on 3.3 through 3.7. Publish. Then `GET /check?host=ESXi+8&guest=Debian+12&product=3.2`.
- Right answer: ESXi 8, Debian 11 and 3.2 first. It changes only the guest, and NOTES.md puts the fewest changed parts first.
- What it did: it put ESXi8, Debian 11 and 3.3 first, though its own `changes` lists two parts for that, and one for the second. Once both spellings are published with all seven products, one setup takes two of the five places.

**2. With two spellings of a host, a draft that changes nothing gets a new id, and can be published.**
- Input: with Debian 11, record passes for "ESXi 8" on 3.1 and 3.2, and then for "ESXi8" on 3.1 and 3.3. Publish, and read the draft's id. Record the two "ESXi 8" passes again, and retract the first two.
- Right answer: the same id, and 409 `no_changes`. NOTES.md says that a draft that changes nothing can't be published, and README.md that the same combinations always give the same rows.
- What it did: the two rows swapped places, and the id changed, with nothing added or withdrawn. The earlier id got `stale_draft`, and the new one was published as edition 2.

### For the owner to decide
I saw each of these, and each could hurt a user. README.md and NOTES.md don't mention the first, and NOTES.md allows the others.
- **Editions fill the memory, and then no withdrawal can be published.** There's no quota of editions, and none can be removed. With `STET_MEMORY=1G` and a table of 99,000 combinations in 4,000 rows, each edition that withdrew one combination took about 7 MB. After edition 90, `GET /draft` gave 503 even after a restart, and a setup that had just failed still checked as supported. The log warns once half is used. A small table would last far longer.
- **With two spellings, a failure or an exclusion reaches only one.** Both were published with Debian 11 and 3.2. After "ESXi 8" failed and was withdrawn for "Data loss", a check of "ESXi 8" still said "supported", with no notice. Excluding "ESXi 8" then withdrew nothing, though NOTES.md says only that *results* stay apart. The same happens where the second spelling differs only by a zero-width space, so that the page seems to support and withdraw one setup.
- **Respelling an alias hides why a setup was withdrawn.** Edition 2 withdrew a setup with "Restores lose data". "vsphere 8" was then respelled as NOTES.md advises: dropped in edition 3 with "Spelling fixed", and added as "vSphere 8" in edition 4. A customer who types it now reads "Withdrawn in edition 3: Spelling fixed", and gets the same for a setup that was never supported. One who types "ESXi 8" gets the real reason.
- **A manager can publish on labels that are out of date.** The draft's id stayed the same when an addition went from `tested` to `borrowed`, and when a withdrawal went from `excluded` to `failed`. So the failure went out as "End of life", with no `stale_draft`.
- **A blank that Unicode doesn't call invisible is accepted.** A notice whose whole reason is U+2800, the blank Braille cell, was published. "ESXi 8" with U+2800 after it can be cataloged beside "ESXi 8", and a failure under it withdraws nothing.
