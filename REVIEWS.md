# Reviews

## 2027-01-07, at af4e552
Two small bugs. I found no combination published without evidence, no silent withdrawal, no leak and no panic.

### What I tried
All of it was over HTTP, against the built server.
- Eight random histories with kills and restarts (122 editions and 732 checks), compared with a model of my own: the table, aliases, notices, checks, alternatives, `/options`, and the pages with their ranges expanded again.
- Ranges and names: carries, leading zeros, 99 digits, markup, accents, Hebrew, and invisible and control characters. Malformed, repeated and misspelled fields.
- The staff routes as a stranger and in each role, a replaced admin, 12 managers publishing at once, 12 retries with one key, and a version racing an alias for a name.
- Kills during writes, which lost no accepted result and split no batch. A second server on the same folder is refused, and a linked folder opens. A journal that's cut short after a clean stop is refused. One that's cut after a kill opens without the writes that were cut off, and logs only its torn last line.
- 800,000 results with the longest notes, 200,000 scattered combinations with the longest names, and 1,000 exclusions. The slowest request that I timed took 5 seconds.

### Bugs, worst first
**1. A control character in a typed name makes a supported setup unsupported.**
- Input: publish ESXi 7, Debian 11 and 3.2. Then `GET /check?host=ESXi+7%7F&guest=Debian+11&product=3.2`. U+0000, U+0002, U+001B and U+009D do the same.
- Right answer: supported, as it is with a zero-width space. NOTES.md says that names that differ only in invisible characters are the same version, and that the characters "too invisible for a name" include control characters. `/find` itself takes a field of `%7F` alone as blank.
- What it did: `supported` is false, `unknown` is `["host"]`, and the first alternative is the customer's own setup, with the host marked as changed. `/find` says the same. A withdrawn setup that's typed this way gets no notice.

**2. Between equally near alternatives, a newer host wins over keeping the guest.**
- Input: publish just (ESXi 7, Debian 11, 3.2) and (ESXi 8, Debian 12, 3.1). Then `GET /check?host=KVM&guest=Debian+11&product=3.1`.
- Right answer: ESXi 7 first. Each has one other system, two changes, one step and no downgrade. After those, NOTES.md "keeps the host and then the guest, and takes the newest". Neither keeps the host, and only ESXi 7 keeps the guest.
- What it did: it put ESXi 8 with Debian 12 first. Ties came out differently from NOTES.md's order in 5 of the 732 random checks.

### For the owner to decide
README.md or NOTES.md allows each of these. I saw each, and each could hurt a user.
- **A range can seem to cover a failure.** With 3.2.1 failed and never published, the table says "3.1 to 3.3". Only the sentence above the table, or a check, tells a customer on 3.2.1 otherwise.
- **A name can pass for a range.** A product cataloged as "3.1 to 3.3" is shown just as a range is, in a row from which 3.2 was withdrawn for a failure.
- **Names that end in another number never make a range.** "RHEL 9.0 x86_64" through "RHEL 9.4 x86_64" take five lines, and "Debian 10 (64-bit)" through "Debian 12 (64-bit)" take three, though the ticket asks for a range for a run of one system. Nor do 8.6, 8.7 and 8.8 make one, once "8.6 EUS" and "8.7 EUS" are published.

Earlier tickets settled these four, and they behave as NOTES.md says:
- A check says "supported" after a failure is recorded, until the next edition.
- A failure under the look-alike "ESXi-8" leaves "ESXi 8" supported.
- At 800,000 results, a failure of a published combination is refused.
- One stand-in that takes the evidence past 200,000 combinations leaves no draft, so a waiting withdrawal can't be published until it's revoked.

### Noticed
A restart with the same `ADMIN_NAME` logs "no working admin has the admin's name", and advises adding another, though that admin still logs in and adds staff. It's the server library's log line, so I don't count it as a bug.
