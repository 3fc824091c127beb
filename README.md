# Varint payment batch encoder
An HTTP service on Postgres. Operators build batches of outgoing payments, each for one settlement partner. The service encodes a batch as a compact file, decodes that again, and offers it only if it matches what's stored. Partners' systems fetch the file and its verification report with their own keys, and both are cached until a payment in the batch changes. A partner takes a sealed batch before it pays, and then reports what was rejected and settles the rest.

## Running it
Postgres 14 or later has to be installed.

    export ADMIN_NAME=root ADMIN_PASSWORD=$(openssl rand -hex 16)
    stet run        # serves it at http://127.0.0.1:8080, on a development database
    stet release    # writes a release to out/, which runs on the Postgres that DATABASE_URL names

HOST and PORT say where it listens, and HOSTS lists the names that it answers to. Any number of copies can share a database. When you upgrade from a build that has no withdrawals, stop all its copies before anyone withdraws a batch, since they'd still offer its file. Such a build won't start again on the upgraded database.

A start adds the admin that ADMIN_NAME names, unless an account has that name or an admin was added under it before. ADMIN_ROLE is that admin's role, a whole number from 1 to 100, and 1 if it isn't set. It never changes an existing account's role. Every admin can use all the admin's routes, and can remove only accounts of a lower role, so keep it low: nobody can remove an admin whose role is 100.

Each copy's cache gets a 32nd of its memory limit (STET_MEMORY), and the largest batch takes 15 MB there. So allow 512 MB for each such batch that's being fetched, or it's built again and again.

Another role that writes batches or payments needs `select, insert, delete` on the table `movement`, which the triggers use. It should write many payments in one statement, since a transaction's time grows with the square of its statements on one batch.

In another shell that has the same ADMIN_PASSWORD:

    field() { python3 -c "import json, sys; print(json.load(sys.stdin)$1)"; }
    url=http://127.0.0.1:8080
    token=$(curl -s $url/login --json '{"name": "root", "password": "'$ADMIN_PASSWORD'"}' | field '["token"]')
    admin() { curl -s -H "Authorization: Bearer $token" "$@"; }

    admin $url/partners --json '{"name": "Bank"}'
    key=$(admin $url/partners/1/keys --json '{"label": "nightly", "password": "'$ADMIN_PASSWORD'"}' | field '["key"]')
    admin $url/partners/1/batches --json '{"name": "March"}'
    batch=$url/partners/1/batches/1
    admin $batch/payments --json '{"payments": [{"payee": "Ann", "amount_cents": 150, "value_date": "2027-03-01"}]}'

    hash=$(admin $batch/report | field '["report"]["sha256"]')
    admin $batch/seal --json '{"sha256": "'$hash'"}'
    curl -s -H "Authorization: Bearer $key" $batch/file | od -An -tx1

    bank() { curl -s -H "Authorization: Bearer $key" "$@"; }
    bank $batch/take --json '{"sha256": "'$hash'", "reference": "run-1"}'
    bank $batch/settle --json '{"reference": "run-1", "paid_count": 1, "paid_total_cents": 150}'

## Paying a batch
A batch's `state` runs `open`, `sealed`, `taken`, `settled`. An operator may instead make an open or sealed one `withdrawn`.

**Partners: pay only after a take has succeeded.** Having the file isn't enough, since another of your systems may have it too, or the batch may since have been withdrawn.
1. Find a batch with `GET /partners/:partner/batches?state=sealed`, and download its file.
2. Take it, with that file's SHA-256 and a reference that only this run uses. Two systems that send the same reference both get 200. If the reply is lost, send the same take again.
3. Pay it, and report the payments that are rejected.
4. Settle it, with the count and the total of the rest.

**A batch that was sealed before takes existed shows as `sealed`, and may already have been paid.** Check your own records before you pay one.

## If an admin's account is stolen
1. Restart with a new ADMIN_NAME and ADMIN_PASSWORD, and an ADMIN_ROLE above the stolen account's. Choose a name that the thief can't guess, since nobody is added if they've given it to an operator.
2. Log in as the new admin, find the stolen account in `GET /operators`, note its id, and remove it with `DELETE /operators/:id`. Its sessions end at once, and no restart brings it back.
3. The operators that it added stay. Go through `GET /operators`, and remove any that you can't vouch for. A familiar name isn't enough, since the thief could have removed that operator and added the name again.
4. The keys that it issued stay too. For each of `GET /partners`, go through `GET /partners/:partner/keys`, where `creator` is the id of the admin who issued a key, and revoke any that you can't vouch for.
5. Review the batches, and withdraw each open or sealed one that you can't vouch for, with `POST BATCH/withdraw`. Do that soon, since one that's been taken can't be withdrawn, and you then have to ask its partner to stop the payments.
6. A key that the thief issued could take, reject and settle, so have each partner confirm the references on its batches. No step can be undone, so start a new batch in place of one that the thief withdrew or took.

## Routes
Send a session's token or a partner's key as a bearer token. An admin is an operator too. Below, BATCH is `/partners/:partner/batches/:batch`, and a payment is `{payee, amount_cents, value_date}`.

| Route | Who | What it does |
|-|-|-|
| `POST /login` | Anyone | Takes `{name, password}`, and returns a `token` that lasts 12 hours |
| `POST /logout`, `POST /password` | Operator | Ends the session, or takes `{old_password, new_password}` |
| `POST /operators`, `GET /operators`, `DELETE /operators/:id` | Admin | Adds an operator from `{name, password}`, lists all accounts with their roles, or removes one whose role is lower than the caller's (otherwise 403 `outranked`) |
| `POST /partners` | Admin | Adds a partner from `{name}` |
| `GET /partners` | Operator | Lists the partners |
| `POST /partners/:partner/keys` | Admin | Takes `{label, password}`, with the admin's own password, and shows a new `key` once |
| `GET /partners/:partner/keys`, `DELETE /partners/:partner/keys/:id` | Admin | Lists a partner's keys, or revokes one |
| `POST /partners/:partner/batches` | Operator | Starts a batch from `{name}` |
| `GET /partners/:partner/batches`, `GET BATCH` | Operator or partner | Shows batches, with their counts, totals, `is_sealed`, `sealed_sha256`, `state`, `reference`, `rejected_count` and `rejected_total_cents`. The list takes `state`, to show just those |
| `POST BATCH/payments` | Operator | Adds `{payments: […]}` at the end, all or none, and returns their first and last numbers |
| `GET BATCH/payments` | Operator | Lists the payments in order |
| `PUT BATCH/payments/:number`, `DELETE BATCH/payments/:number` | Operator | Corrects or removes a payment |
| `POST /partners/:partner/rename-payee` | Operator | Takes `{old_payee, new_payee}`, which have to differ, and renames the payments whose payee is exactly the old one, in all of the partner's **open** batches, or in none. Returns `{payment_count, batch_ids}` for what it changed, lowest id first |
| `GET BATCH/report` | Operator or partner | Returns `{batch_id, is_sealed, state, report}` |
| `GET BATCH/export` | Operator or partner | The same, with the `file` in base64 if the check passed and the batch isn't withdrawn |
| `GET BATCH/file` | Operator or partner | Downloads the file, or gets 409 `withdrawn` or `check_failed`. Its ETag is its SHA-256, so a poll with `If-None-Match` gets 304 |
| `POST BATCH/seal` | Operator | Takes the report's `{sha256}`, and ends the batch's edits if that's still its file and the check passes. The batch keeps that hash as its `sealed_sha256`, which is null until then |
| `POST BATCH/withdraw` | Operator | Calls back an open or sealed batch, even one that fails its check. Edits, seals and downloads then get 409 `withdrawn`, and its report and payments can still be read |
| `POST BATCH/take` | Partner | Takes `{sha256, reference}` for a sealed batch, and checks its rows afresh: 409 `check_failed` or `file_changed`. Until it's settled, a take with the same reference is a retry, and is checked in the same way |
| `POST BATCH/rejections` | Partner | Takes `{reference, rejections: [{position, reason}]}` for a taken batch, 1 to 1,000 at a time. A position is a record's place in the file, from 1 (409 `no_such_position` past the end). A payment counts once, and keeps its first reason. It gets 409 `total_too_large` if the rejected or the remaining total wouldn't fit in 64 bits |
| `GET BATCH/rejections` | Operator or partner | Lists `{position, number, payee, amount_cents, value_date, reason}` in file order |
| `POST BATCH/settle` | Partner | Takes `{reference, paid_count, paid_total_cents}` for a taken batch, or gets 409 `totals_differ` unless they're its count and total less the rejected ones |
| `GET /healthz` | Anyone | Says whether the server is ready, without asking the database |

A withdrawal, a take, a rejection and a settlement each return the batch, or change nothing. In the wrong state they get 409 with the state as their code, and under another reference 409 `taken`. That comes after 400 and 404, and before the other refusals. An operator gets 403 on a partner's three. A reference or a reason is 1 to 100 characters. `is_sealed` stays true once it's set, and edits to a taken or settled batch get 409 `sealed`.

A rename merges no payments, and isn't remembered for later ones. **A batch that's sealed, taken, settled or withdrawn keeps the old name,** and isn't in the reply. If a sealed one mustn't be paid under that name, withdraw it and start another. Edits to the batches that it changes wait for it, and a full batch takes about a second. Like any request it has 30 seconds, and is rolled back if it can't finish.

A list of partners, batches, payments or rejections takes `limit`, and `after` with the last page's `next`. Send an `Idempotency-Key` header with new payments or a rename, and a retry gets the first reply and changes nothing. Amounts are JSON numbers of up to 64 bits, which JavaScript's `JSON.parse` rounds above 2^53.

A report has `passed`, the stored and the decoded count and total, the file's size and SHA-256, and a list of `problems`: `unreadable`, `header_differs`, `records_differ`, `count_differs`, `total_differs` or `seal_differs`.

`seal_differs` comes last, and means that a sealed batch's file would no longer have its `sealed_sha256`. The file is withheld, and the report's figures are those of the rows as they now are. Once the rows are put back it's offered again, after a restart at the latest. This has two limits:
- A batch that another program sealed, or that was sealed before hashes were kept, shows null and is checked only against its count and total.
- Someone who can change the kept hash too isn't caught. A partner can compare it with the hash that it first saw.

## The file's format
An *unsigned* number is a varint: seven bits in each byte, lowest first, with the top bit set in every byte but the last. It takes as few bytes as it can. A *signed* number n is zigzag coded first, as 2n if it's 0 or more, and otherwise as -2n - 1.

| Part | Fields, in order |
|-|-|
| The header | The four bytes `VPB1`, the batch's id (signed), its total in cents (signed), and the number of records (unsigned) |
| Each record | The days since the previous record's value date, or since 1970-01-01 for the first (signed), the amount in cents (signed), the payee's size in bytes (unsigned), and the payee in UTF-8 |

Nothing follows the last record. Add up the amounts in more than 64 bits, or with wrapping, since only the whole sum is sure to fit.

## What's proved, and what isn't
**Proved,** for every input:
- Any signed 64-bit number is read back as it was written (src/varint.stet).
- A varint that's written takes at most ten bytes, and never ends with a zero continuation byte.
- Decoding a batch's file gives the payments that were encoded, in order, with the same dates, amounts and payees, and the same total (src/batch_file.stet).
- The check passes exactly when the payments agree with the batch's stored count and total, and their file has its `sealed_sha256`, if it has one. An export has a file only if it passes, and that file's records are those payments and add up to that total (src/verification.stet). Reading the payments from the database, in order, is only tested.
- An export that's built for a batch with a `sealed_sha256` has no file but one with that hash, and a batch that passed still does once it's sealed at its report's hash (src/verification.stet, src/exports.stet). Reading that hash from the database is only tested.
- A report's counts and totals are the stored ones and the payments' own, and it lists just the problems that the batch has. Its size and SHA-256 are those of the export's file. An export is the same after it's written as JSON and read back, as the cache does (src/verification.stet).
- The report and export routes return the export that was fetched for that batch. A download succeeds, and an export has a file, only if that export passed its check and the batch wasn't read as withdrawn (src/exports.stet). Reading the state from the database, finding the current export in the cache, and the download's bytes and ETag, are only tested.
- The one route that seals does so only if the batch, fetched after it was locked, passes its check and has the hash that the operator sent, and that's the hash that it sends to be kept (src/batches.stet). That the lock keeps every edit out, and saving the hash, are only tested.
- Adding, correcting or removing payments moves the count and the total by exactly as much, and is refused for a sealed or withdrawn batch. Adding is also refused if the payments can't all be numbered (src/edits.stet). The rows that are sent for insertion are the payments to be added, in order and with consecutive numbers (src/batch_store.stet). Copying a request's fields into payments is only tested. So are locking, the first number that's used, and saving, apart from the check at the commit below.
- The batches that are chosen for a rename are those that its latest search found, and the same ones that it locked (src/batch_store.stet). The search, the locks, the renaming itself and its reply are only tested.
- Given a batch's row, no edit or step changes its reference once it has one, leaves it both taken and withdrawn, changes it once it's settled or withdrawn, or changes its count, total or hash once it's sealed. A take succeeds just if the row is sealed, or taken under that reference, and a withdrawal just if it's open or sealed (src/edits.stet). Locking, loading and saving the row, and which code a refusal has, are only tested.
- The one route that takes does so only if the batch, fetched after it was locked, passes its check and has the hash that the partner sent (src/settlement.stet). That this fetch bypasses the cache is only tested.
- Of a request's rejections, just the first mention of each position that wasn't rejected earlier is kept, and the request is refused if one is past the end (src/rejections.stet). The rejected figures move by exactly the payments that are sent for insertion, and only under the batch's reference, before it's settled, and if both totals still fit (src/edits.stet, src/batch_store.stet). Finding the earlier rejections and the payment at each position, and saving each one's position and reason, are only tested, apart from the database's checks below.
- A settlement succeeds just if the row is taken under that reference, and the partner's figures and the rejected ones add up exactly to its count and total (src/edits.stet, src/settlement.stet).
- A partner's key is let in only as the partner that a lookup returned, and only if that's the one in the path. Only a key is let in to take, reject or settle (src/access.stet). The lookup, and that each query keeps to that partner's rows, are only tested.
- No sum or index in this program's own code can overflow or be out of range, apart from stepping a batch's count of payments (src/main.stet). That each new payment's number fits is checked again as its row is made. That a rejected position has its payment, and that the rejected count fits, are checked on every call.
- No code calls the library's function that changes a role, and no route calls those that add an admin (src/main.stet). That an account is added with the right role, and who can remove whom, are only tested.

**Checked at run time:**
- Each file is decoded and compared with the stored rows as it's built, and again as its batch is sealed and at each take.
- The database refuses a commit that moves a batch's payments and its count or total by different amounts, unless that mends the batch.
- It refuses an insert, an update or a delete that would change a sealed or withdrawn batch or its payments, apart from a step that the batch's state allows, and any truncate of the payments or the rejections. So no step can be undone.
- It refuses a rejection unless its batch is taken and has that record at that position, and any change to one. It refuses a commit that rejects or settles if the batch's rejected figures aren't those of its rejections.
- It refuses to grow a batch past 100,000 payments, and keeps a batch's next number above all that it has had.
- Each call that works on batches as an operator is checked not to come from a partner's key, whatever its route's options say (src/access.stet).

The database's checks are triggers (src/database.stet), and so is what tells the cache of a change. They cover every route and every other program, but not one that turns triggers off, alters the tables or writes to `movement` itself. After such a change, restart each copy of the server, so that it checks its files again. Until then, a copy may go on giving the file that it has cached. The check finds any change to the file of a batch that has a `sealed_sha256`. In any other it finds a wrong count or total, but not a changed payee or date, or amounts that still add up. A rejection doesn't run the check, and uses the payments as they're then stored.

**Only tested:**
- That the bytes are in the format above, by hand and by a separate decoder.
- That valid edits and steps are accepted, and that the state, the file, the report and the pages of payments and rejections then match a plain list.
- That a rename changes just the matching payees of that partner's open batches, whole or not at all, and counts exactly those.
- That the list of batches has just those in the state that's asked for.
- That the cache is used, and is never stale, even after another program's edit.
- That the triggers refuse what they should, and nothing else, and that an older database upgrades.
- That a partner reaches only its own batches and edits none, and that its replies don't depend on another's batch, apart from the ids of later batches (NOTES.md).
- Edits, renames, fetches, seals and the later steps that happen at once, and retries. test/two_copies.py does these across two copies of the built server.
- A full batch, which test/largest_batch.py runs through the built server, up to rejecting all of it and settling it. test/largest_rename.py renames all of one.
