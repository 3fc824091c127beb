# Varint payment batch encoder
This is an HTTP service for a payments team that hands batches of outgoing payments to its settlement partners. It keeps its data in Postgres.

An *operator*, who is one of the team, builds a batch for one partner. The service encodes the batch as a compact file, decodes that again, and offers the file only if it matches what's stored. A *report* gives the result of that check. The operator reviews the report and *seals* the batch, which ends its edits. The partner's system then fetches the file with its own key and *takes* the batch, so that nobody else pays it. It reports any payments that were *rejected*, and *settles* the rest.

The encoding, the check and the rules for each step are proved, for every input. Whatever depends on the database is only tested, and that includes the queries, the locks, the cache and renaming a payee. [What's proved, and what isn't](#whats-proved-and-what-isnt) has the details.

## From starting the server to settling a batch
You need Stet, Postgres 14 or later, curl 7.82 or later and Python 3. Run all of this in one shell, in the project's folder.

First build the server, and start it on port 8080 with a new, temporary database. It adds an admin with this name and password. The build prints a `shared-between-owners` warning, which is expected. The last line waits for it, and prints `ok`.

```sh
stet build
export ADMIN_NAME=root ADMIN_PASSWORD='only for this example'
folder=$(mktemp -d)
DATA=$folder kit/bin/with-database tmp/main > "$folder/log" 2>&1 &
server=$!
url=http://127.0.0.1:8080
curl -s --retry 30 --retry-delay 1 --retry-connrefused -w '\n' $url/healthz
```

Log in as the admin, add a partner, and issue a key for its system. `field` picks a value out of a JSON reply, and `admin` and `bank` send requests as those two. This prints nothing.

```sh
field() { python3 -c "import json, sys; print(json.load(sys.stdin)$1)"; }
admin() { curl -s -w '\n' -H "Authorization: Bearer $token" "$@"; }
bank() { curl -s -H "Authorization: Bearer $key" "$@"; }

token=$(curl -s $url/login --json '{"name": "root", "password": "only for this example"}' | field '["token"]')
partner=$url/partners/$(admin $url/partners --json '{"name": "Bank"}' | field '["id"]')
key=$(admin $partner/keys --json '{"label": "nightly", "password": "only for this example"}' | field '["key"]')
```

Start a batch, add two payments, read the report, and seal the batch at the hash that the report gives.

```sh
batch=$partner/batches/$(admin $partner/batches --json '{"name": "March"}' | field '["id"]')
admin $batch/payments --json '{"payments": [
  {"payee": "Ann", "amount_cents": 500, "value_date": "2027-03-01"},
  {"payee": "Bo", "amount_cents": 700, "value_date": "2027-03-01"}]}'
admin $batch/report
hash=$(admin $batch/report | field '["report"]["sha256"]')
admin $batch/seal --json '{"sha256": "'$hash'"}' | field '["state"]'
```

That prints the new payments' numbers, the report and the batch's state:

```text
{"first_number":1,"last_number":2}
{"batch_id":1,"is_sealed":false,"state":"open","report":{"passed":true,"problems":[],"stored_count":2,"decoded_count":2,"stored_total_cents":1200,"decoded_total_cents":1200,"size_bytes":23,"sha256":"6d8e9ff1dfb87639f6816f111857682ee8184aaf8bb04bed9f6431b97d97355a"}}
sealed
```

As the partner, download the file and take the batch. Then report that Bo's payment was rejected, and settle at Ann's 500 cents.

```sh
bank $batch/file | od -An -tx1
bank $batch/take --json '{"sha256": "'$hash'", "reference": "run-1"}' | field '["state"]'
bank $batch/rejections --json '{"reference": "run-1", "rejections": [{"position": 2, "reason": "account closed"}]}' | field '["rejected_total_cents"]'
bank $batch/settle --json '{"reference": "run-1", "paid_count": 1, "paid_total_cents": 500}' | field '["state"]'
```

That prints the file's bytes, the state after the take, the rejected total and the final state:

```text
 56 50 42 31 02 e0 12 02 9c c6 02 e8 07 03 41 6e
 6e 00 f8 0a 02 42 6f
taken
700
settled
```

Last, stop the server and remove its folder. The project's next start deletes the temporary database.

```sh
kill $server; wait $server; rm -r "$folder"
```

## Paying a batch
A batch's `state` runs `open`, `sealed`, `taken`, `settled`. An operator may instead make an open or sealed one `withdrawn`.

**Partners: pay only after a take has succeeded.** Having the file isn't enough, since another of your systems may have it too, or the batch may since have been withdrawn.
1. Find a batch with `GET /partners/:partner/batches?state=sealed`, and download its file.
2. Take it, with that file's SHA-256 and a reference that only this run uses. Two systems that send the same reference both get 200. If the reply is lost, send the same take again.
3. Pay it, and report the payments that are rejected.
4. Settle it, with the count and the total of the rest.

**A batch that was sealed before takes existed shows as `sealed`, and may already have been paid.** Check your own records before you pay one.

## Routes
Send a session's token or a partner's key as a bearer token. An admin is an operator too. Below, BATCH is `/partners/:partner/batches/:batch`, and a payment is `{payee, amount_cents, value_date}`.

| Route | Who | What it does |
|-|-|-|
| `POST /login` | Anyone | Takes `{name, password}`, and returns a `token` that lasts 12 hours |
| `POST /logout`, `POST /password` | Operator | Ends the session, or takes `{old_password, new_password}` |
| `POST /operators`, `GET /operators`, `DELETE /operators/:id` | Admin | Adds an operator from `{name, password}`, lists all accounts with their roles, or removes one whose role is lower than the caller's (otherwise 403 `outranked`) |
| `POST /partners` | Admin | Adds a partner from `{name}` |
| `GET /partners` | Operator | Lists the partners |
| `POST /partners/:partner/keys` | Admin | Takes `{label, password}`, with the admin's own password, and shows a new `key` once |
| `GET /partners/:partner/keys`, `DELETE /partners/:partner/keys/:id` | Admin | Lists a partner's keys, or revokes one |
| `POST /partners/:partner/batches` | Operator | Starts a batch from `{name}` |
| `GET /partners/:partner/batches`, `GET BATCH` | Operator or partner | Shows batches, with their counts, totals, `is_sealed`, `sealed_sha256`, `state`, `reference`, `rejected_count` and `rejected_total_cents`. The list takes `state`, to show just those |
| `POST BATCH/payments` | Operator | Adds `{payments: […]}` at the end, all or none, and returns their first and last numbers |
| `GET BATCH/payments` | Operator | Lists the payments in order |
| `PUT BATCH/payments/:number`, `DELETE BATCH/payments/:number` | Operator | Corrects or removes a payment |
| `POST /partners/:partner/rename-payee` | Operator | Takes `{old_payee, new_payee}`, which have to differ, and renames the payments whose payee is exactly the old one, in all of the partner's **open** batches, or in none. Returns `{payment_count, batch_ids}` for what it changed, lowest id first |
| `GET BATCH/report` | Operator or partner | Returns `{batch_id, is_sealed, state, report}`. The report and the file are cached until a payment in the batch changes |
| `GET BATCH/export` | Operator or partner | The same, with the `file` in base64 if the check passed and the batch isn't withdrawn |
| `GET BATCH/file` | Operator or partner | Downloads the file, or gets 409 `withdrawn` or `check_failed`. Its ETag is its SHA-256, so a poll with `If-None-Match` gets 304 |
| `POST BATCH/seal` | Operator | Takes the report's `{sha256}`, and ends the batch's edits if that's still its file and the check passes. The batch keeps that hash as its `sealed_sha256`, which is null until then |
| `POST BATCH/withdraw` | Operator | Calls back an open or sealed batch, even one that fails its check. Edits, seals and downloads then get 409 `withdrawn`, and its report and payments can still be read |
| `POST BATCH/take` | Partner | Takes `{sha256, reference}` for a sealed batch, or gets 409 `file_changed` if that isn't its file's hash. Until it's settled, a take with the same reference is a retry, and is checked in the same way |
| `POST BATCH/rejections` | Partner | Takes `{reference, rejections: [{position, reason}]}` for a taken batch, 1 to 1,000 at a time. A position is a record's place in the file, from 1 (409 `no_such_position` past the end). A payment counts once, and keeps its first reason. It gets 409 `total_too_large` if the rejected or the remaining total wouldn't fit in 64 bits |
| `GET BATCH/rejections` | Operator or partner | Lists `{position, number, payee, amount_cents, value_date, reason}` in file order |
| `POST BATCH/settle` | Partner | Takes `{reference, paid_count, paid_total_cents}` for a taken batch, or gets 409 `totals_differ` unless they're its count and total less the rejected ones |
| `GET /healthz` | Anyone | Says whether the server is ready, without asking the database |

A withdrawal, a take, a rejection and a settlement each return the batch, or change nothing. In the wrong state they get 409 with the state as their code, and under another reference 409 `taken`. That comes after 400 and 404. A take, a rejection and a settlement then check the batch's rows afresh, and get 409 `check_failed` before any other refusal. An operator gets 403 on a partner's three. `is_sealed` stays true once it's set, and edits to a taken or settled batch get 409 `sealed`.

A rename merges no payments, and isn't remembered for later ones. **A batch that's sealed, taken, settled or withdrawn keeps the old name,** and isn't in the reply. If a sealed one mustn't be paid under that name, withdraw it and start another. Edits to the batches that it changes wait for it, and a full batch takes about a second. Like any request it has 30 seconds, and is rolled back if it can't finish.

A list of partners, batches, payments or rejections takes `limit`, and `after` with the last page's `next`. Send an `Idempotency-Key` header with new payments or a rename, and a retry gets the first reply and changes nothing. A key covers one account, for a day, so a retry from another account, or after that, is done again.

A report has `passed`, the stored and the decoded count and total, the file's size and SHA-256, and a list of `problems`: `unreadable`, `header_differs`, `records_differ`, `count_differs`, `total_differs` or `seal_differs`.

`seal_differs` comes last, and means that a sealed batch's file would no longer have its `sealed_sha256`. The file is withheld, and the report's figures are those of the rows as they now are. Once the rows are put back it's offered again, after a restart at the latest, and at once by a copy that has refused a step for it. This has two limits:
- A batch that another program sealed, or that was sealed before hashes were kept, shows null and is checked only against its count and total.
- Someone who can change the kept hash too isn't caught. A partner can compare it with the hash that it first saw.

## Limits
- A batch holds at most 100,000 payments (409 `batch_full`), and one request adds at most 1,000.
- A payee is 1 to 100 bytes. A partner's or a batch's name is 1 to 100 characters, and no two partners have the same one. A reference or a reason is 1 to 100 characters too.
- An amount is a signed 64-bit number of cents, and may be zero or negative. An edit is refused if the batch's total would no longer fit in one (409 `total_too_large`). Amounts are sent as JSON numbers, which JavaScript's `JSON.parse` rounds above 2^53.
- A value date is in the years 1 to 9999. It may be in the past, or before the previous payment's.
- A page has at most 100 partners or batches, or 1,000 payments or rejections.

## The file's format
An *unsigned* number is a varint: seven bits in each byte, lowest first, with the top bit set in every byte but the last. It takes as few bytes as it can. A *signed* number n is zigzag coded first, as 2n if it's 0 or more, and otherwise as -2n - 1.

| Part | Fields, in order |
|-|-|
| The header | The four bytes `VPB1`, the batch's id (signed), its total in cents (signed), and the number of records (unsigned) |
| Each record | The days since the previous record's value date, or since 1970-01-01 for the first (signed), the amount in cents (signed), the payee's size in bytes (unsigned), and the payee in UTF-8 |

Nothing follows the last record. Add up the amounts in more than 64 bits, or with wrapping, since only the whole sum is sure to fit.

## Running it for real
`stet release` writes a release to out/, which runs on the Postgres that DATABASE_URL names. Any number of copies can share a database. HOST and PORT say where a copy listens, which is 127.0.0.1:8080 unless they're set, and HOSTS lists the names that it answers to. While you develop, `stet run` serves it on a development database that's kept between runs.

A start adds the admin that ADMIN_NAME names, with the password in ADMIN_PASSWORD, unless an account has that name or an admin was added under it before. ADMIN_ROLE is that admin's role, a whole number from 1 to 100, and 1 if it isn't set. It never changes an existing account's role. Every admin can use all the admin's routes, and can remove only accounts of a lower role, so keep it low: nobody can remove an admin whose role is 100.

Each copy's cache gets a 32nd of its memory limit (STET_MEMORY), and the largest batch takes 15 MB there. So allow 512 MB for each such batch that's being fetched, or it's built again and again.

When you upgrade from a build that has no withdrawals, stop all its copies before anyone withdraws a batch, since they'd still offer its file. Such a build won't start again on the upgraded database.

## Other programs that write to the database
Another program may edit an open batch or take a step, and the database's triggers hold it to the rules. NOTES.md says how it has to write an edit or a rejection.

**The database doesn't run the check when another program takes a step.** Such a seal, take, rejection or settlement goes ahead if the batch's state allows it, even on a batch that fails its check.

The triggers run with the writer's rights, so another role that writes batches, payments or rejections needs these:

| To | It needs |
|-|-|
| Write anything | `usage` on the schema, `select` on `batch`, `payment` and `rejection`, `update` on `batch`, and `select, insert, delete` on `movement` |
| Add, correct or remove payments | Also `insert`, `update` or `delete` on `payment` |
| Start a batch | Also `insert` on `batch`, and `usage` on the sequence `batch_id_seq` |
| Delete an open batch | Also `delete` on `batch` and `payment` |
| Reject payments | Also `insert` on `rejection` |

Don't let it own the tables, or give it `trigger` on them or `create` on their schema, which Postgres 14 gives everyone on `public`. It should write many payments in one statement, since a transaction's time grows with the square of its statements on one batch.

## If an admin's account is stolen
1. Restart with a new ADMIN_NAME and ADMIN_PASSWORD, and an ADMIN_ROLE above the stolen account's. Choose a name that the thief can't guess, since nobody is added if they've given it to an operator.
2. Log in as the new admin, find the stolen account in `GET /operators`, note its id, and remove it with `DELETE /operators/:id`. Its sessions end at once, and no restart brings it back.
3. The operators that it added stay. Go through `GET /operators`, and remove any that you can't vouch for. A familiar name isn't enough, since the thief could have removed that operator and added the name again.
4. The keys that it issued stay too. For each of `GET /partners`, go through `GET /partners/:partner/keys`, where `creator` is the id of the admin who issued a key, and revoke any that you can't vouch for.
5. Review the batches, and withdraw each open or sealed one that you can't vouch for, with `POST BATCH/withdraw`. Do that soon, since one that's been taken can't be withdrawn, and you then have to ask its partner to stop the payments.
6. A key that the thief issued could take, reject and settle, so have each partner confirm the references on its batches. No step can be undone, so start a new batch in place of one that the thief withdrew or took.

## If you restore a backup
**Restoring a backup can get a batch paid twice.** It undoes every step since the backup, so a batch that was taken, settled or withdrawn can be taken again. Revoked keys and removed accounts come back too, and batch ids are given out again. Keep partners and operators out until you've done all of this:
1. Stop every copy of the server, restore, and run `update st_origin set is_copy = true`, which ends the backup's sessions at the next start.
2. Avoid reusing batch ids, which partners see in their files. Run `select setval('batch_id_seq', N)`, with an N well above any id that may have been given out.
3. Start a copy that only you can reach, and check with each partner what it has taken, rejected and settled since the backup. Withdraw each open or sealed batch that it has taken, so that it can't be taken again. For one that still shows as `taken`, have the partner send its rejections and its settlement again once it's back in, and not pay again.
4. Withdraw again each batch that was withdrawn since the backup.
5. Revoke again each key that was revoked, remove again each account that was removed, and have any password that was changed be changed again.

## What's proved, and what isn't
The proofs cover this program's own code, for every input. **They stop at the database:** what a query finds, what's saved, the locks and the cache are only tested, apart from the checks at run time below. Nothing that a rename does to payments is proved. `stet prove` checks the proofs, and `stet test --scripts` runs the tests.

**Proved of files and reports** (src/varint.stet, src/batch_file.stet, src/verification.stet, src/editions.stet, src/exports.stet):
- Any signed 64-bit number is read back as it was written.
- A varint that's written takes at most ten bytes, and never ends with a zero continuation byte.
- Decoding a batch's file gives the payments that were encoded, in order, with the same dates, amounts and payees, and the same total.
- The check passes exactly when the payments agree with the batch's stored count and total, and their file has the batch's `sealed_sha256`, if it has one. So sealing a batch at its report's hash never makes it fail.
- A file that passes holds just those payments, and they add up to that total.
- A report gives the stored count and total, the payments' own, and the file's size and SHA-256. It lists just the problems that the batch has.
- A report and its file lose nothing by being written as JSON and read back, as the cache does.
- A download or an export gives a file only if its report passed and the batch isn't withdrawn. That the report is the batch's current one, and the download's bytes and ETag, are only tested.

**Proved of the rules for changing a batch** (src/edits.stet, src/rejections.stet, src/operator_edits.stet, src/partner_steps.stet). That each route applies its rule, to just what was sent, is only tested, and so is which code a refusal has.
- Adding, correcting or removing payments moves the count and the total by exactly as much, and is refused unless the batch is open.
- New payments get consecutive numbers, in order, and are refused if they can't all be numbered.
- A sealed batch's count, total and hash never change, and nothing changes a settled or withdrawn batch.
- A take succeeds just if the batch is sealed, or is already taken under that reference. Its reference then never changes.
- A withdrawal succeeds just if the batch is open or sealed, so none is both taken and withdrawn.
- A position is rejected once at most, with its first reason, and one past the end of the file is refused.
- A rejection moves the rejected count and total by exactly its payments. It's refused unless the batch is taken under that reference, and the rejected and the remaining totals both fit in 64 bits.
- A settlement succeeds just if the batch is taken under that reference, and the paid and the rejected figures add up exactly to its count and total.

**Proved of the routes** (src/batches.stet, src/settlement.stet, src/step_check.stet, src/access.stet, src/main.stet):
- A request to seal, take, reject or settle goes ahead only if a report that's made afresh, after the batch is locked, passes. For a seal or a take, it also has the hash that was sent. No other route takes those steps. That a seal saves its hash, and that a rejection's amounts are those of the file that passed, are only tested.
- A partner's key is let in only if its partner is the one in the path, and only a key may take, reject or settle. Finding a key's partner, and that each query keeps to that partner's rows, are only tested.
- No code calls the library's function that changes a role, and no route calls those that add an admin. That an account is added with the right role, and who can remove whom, are only tested.
- No sum can overflow and no index can be out of range, apart from taking one off a batch's count of payments. Three things are checked on every call instead: that a new payment's number fits, that a rejected position has its payment, and that the rejected count fits.

**Checked at run time:**
- Each file is decoded and compared with the stored rows as it's built, and again at each seal, take, rejection and settlement.
- The database refuses a commit that moves a batch's payments and its count or total by different amounts, unless that mends the batch.
- It refuses an insert, an update or a delete that would change a sealed or withdrawn batch or its payments, apart from a step that the batch's state allows, and any truncate of the payments or the rejections. So no step can be undone.
- It refuses a rejection unless its batch is taken and has that record at that position, and any change to one. It refuses a commit that rejects or settles if the batch's rejected figures aren't those of its rejections.
- It refuses to grow a batch past 100,000 payments, and keeps a batch's next number above all that it has had.
- Each call that works on batches as an operator is checked not to come from a partner's key, whatever its route's options say (src/access.stet).

The database's checks are triggers (src/database.stet), and so is what tells the cache of a change. They cover every route and every other program, whatever settings an ordinary role gives its session. They don't include the check of a batch's file, as is said above, and they don't cover a program that turns triggers off, alters the tables or creates things in their schema. One that writes to `movement` itself can leave an open batch not adding up. After such a change, restart each copy of the server, so that it checks its files again. Until then, a copy may go on giving the file that it has cached, unless it has refused a step on that batch with `check_failed`. The check finds any change to the file of a batch that has a `sealed_sha256`. In any other it finds a wrong count or total, but not a changed payee or date, or amounts that still add up.

**Only tested:**
- The bytes are in the format above. That's tested by hand and by a separate decoder.
- Valid edits and steps are accepted, and the state, the file, the report and the pages of payments and rejections then match a plain list.
- A rename changes just the matching payees of that partner's open batches, as they were at one moment, whole or not at all, and counts exactly those.
- An import doesn't hold up a rename, and nor does a long history. test/busy_rename.py and slow/long_history.py time these at full size. The scripts need `psql`, and those in slow/ are run by hand.
- The list of batches has just those in the state that's asked for.
- The cache is used, and is never stale, even after another program's edit, and a refused step shows in the report and withholds the file.
- The triggers refuse what they should, and nothing else, whatever a session's settings, and an older database upgrades. That the rights above are enough is tested by taking the others from the tables' owner.
- A partner reaches only its own batches and edits none, and its replies don't depend on another's batch, apart from the ids of later batches (NOTES.md).
- Edits, renames, fetches, seals and the later steps keep to the rules when they happen at once or are retried. test/two_copies.py does these across two copies of the built server.
- A full batch works. test/largest_batch.py runs one through the built server, up to rejecting all of it and settling it. test/largest_rename.py renames all of one.
