# Varint payment batch encoder
An HTTP service on Postgres. Operators build batches of outgoing payments, each for one settlement partner. The service encodes a batch as a compact file, decodes that again, and offers it only if it matches what's stored. Partners' systems fetch the file and its verification report with their own keys, and both are cached until a payment in the batch changes.

## Running it
Postgres 14 or later has to be installed.

    export ADMIN_NAME=root ADMIN_PASSWORD=$(openssl rand -hex 16)
    stet run        # serves it at http://127.0.0.1:8080, on a development database
    stet release    # writes a release to out/, which runs on the Postgres that DATABASE_URL names

HOST and PORT say where it listens, and HOSTS lists the names that it answers to. Any number of copies can share a database.

A start adds the admin that ADMIN_NAME names, unless an account has that name or an admin was added under it before. ADMIN_ROLE is that admin's role, a whole number from 1 to 100, and 1 if it isn't set. It never changes an existing account's role. Every admin can use all the admin's routes, and can remove only accounts of a lower role, so keep it low: nobody can remove an admin whose role is 100.

Each copy's cache gets a 32nd of its memory limit (STET_MEMORY), and the largest batch takes 15 MB there. So allow 512 MB for each such batch that's being fetched, or it's built again and again.

Another role that writes batches or payments needs `select, insert, delete` on the table `movement`, which the triggers use. It should write many payments in one statement, since a transaction's time grows with the square of its statements on one batch.

In another shell that has the same ADMIN_PASSWORD:

    field() { python3 -c "import json, sys; print(json.load(sys.stdin)$1)"; }
    url=http://127.0.0.1:8080
    token=$(curl -s $url/login --json '{"name": "root", "password": "'$ADMIN_PASSWORD'"}' | field '["token"]')
    admin() { curl -s -H "Authorization: Bearer $token" "$@"; }

    admin $url/partners --json '{"name": "Bank"}'
    key=$(admin $url/partners/1/keys --json '{"label": "nightly", "password": "'$ADMIN_PASSWORD'"}' | field '["key"]')
    admin $url/partners/1/batches --json '{"name": "March"}'
    batch=$url/partners/1/batches/1
    admin $batch/payments --json '{"payments": [{"payee": "Ann", "amount_cents": 150, "value_date": "2027-03-01"}]}'

    hash=$(admin $batch/report | field '["report"]["sha256"]')
    admin $batch/seal --json '{"sha256": "'$hash'"}'
    curl -s -H "Authorization: Bearer $key" $batch/file | od -An -tx1

## If an admin's account is stolen
1. Restart with a new ADMIN_NAME and ADMIN_PASSWORD, and an ADMIN_ROLE above the stolen account's. Choose a name that the thief can't guess, since nobody is added if they've given it to an operator.
2. Log in as the new admin, find the stolen account in `GET /operators`, note its id, and remove it with `DELETE /operators/:id`. Its sessions end at once, and no restart brings it back.
3. The operators that it added stay. Go through `GET /operators`, and remove any that you can't vouch for. A familiar name isn't enough, since the thief could have removed that operator and added the name again.
4. The keys that it issued stay too. For each of `GET /partners`, go through `GET /partners/:partner/keys`, where `creator` is the id of the admin who issued a key, and revoke any that you can't vouch for.
5. Review the batches. One that the thief sealed can't be unsealed, so tell its partner not to settle it.

## Routes
Send a session's token or a partner's key as a bearer token. An admin is an operator too. Below, BATCH is `/partners/:partner/batches/:batch`, and a payment is `{payee, amount_cents, value_date}`.

| Route | Who | What it does |
|-|-|-|
| `POST /login` | Anyone | Takes `{name, password}`, and returns a `token` that lasts 12 hours |
| `POST /logout`, `POST /password` | Operator | Ends the session, or takes `{old_password, new_password}` |
| `POST /operators`, `GET /operators`, `DELETE /operators/:id` | Admin | Adds an operator from `{name, password}`, lists all accounts with their roles, or removes one whose role is lower than the caller's (otherwise 403 `outranked`) |
| `POST /partners` | Admin | Adds a partner from `{name}` |
| `GET /partners` | Operator | Lists the partners |
| `POST /partners/:partner/keys` | Admin | Takes `{label, password}`, with the admin's own password, and shows a new `key` once |
| `GET /partners/:partner/keys`, `DELETE /partners/:partner/keys/:id` | Admin | Lists a partner's keys, or revokes one |
| `POST /partners/:partner/batches` | Operator | Starts a batch from `{name}` |
| `GET /partners/:partner/batches`, `GET BATCH` | Operator or partner | Shows batches, with their counts, totals and `sealed_sha256` |
| `POST BATCH/payments` | Operator | Adds `{payments: […]}` at the end, all or none, and returns their first and last numbers |
| `GET BATCH/payments` | Operator | Lists the payments in order |
| `PUT BATCH/payments/:number`, `DELETE BATCH/payments/:number` | Operator | Corrects or removes a payment |
| `GET BATCH/report` | Operator or partner | Returns `{batch_id, is_sealed, report}` |
| `GET BATCH/export` | Operator or partner | The same, with the `file` in base64 if the check passed |
| `GET BATCH/file` | Operator or partner | Downloads the file, or gets 409 `check_failed`. Its ETag is its SHA-256, so a poll with `If-None-Match` gets 304 |
| `POST BATCH/seal` | Operator | Takes the report's `{sha256}`, and makes the batch final if that's still its file and the check passes. The batch keeps that hash as its `sealed_sha256`, which is null until then |
| `GET /healthz` | Anyone | Says whether the server is ready, without asking the database |

A list of partners, batches or payments takes `limit`, and `after` with the last page's `next`. Send an `Idempotency-Key` header with new payments, and a retry won't add them twice. Amounts are JSON numbers of up to 64 bits, which JavaScript's `JSON.parse` rounds above 2^53.

A report has `passed`, the stored and the decoded count and total, the file's size and SHA-256, and a list of `problems`: `unreadable`, `header_differs`, `records_differ`, `count_differs`, `total_differs` or `seal_differs`.

`seal_differs` comes last, and means that a sealed batch's file would no longer have its `sealed_sha256`. The file is withheld, and the report's figures are those of the rows as they now are. Once the rows are put back it's offered again, after a restart at the latest. This has two limits:
- A batch that another program sealed, or that was sealed before hashes were kept, shows null and is checked only against its count and total.
- Someone who can change the kept hash too isn't caught. A partner can compare it with the hash that it first saw.

## The file's format
An *unsigned* number is a varint: seven bits in each byte, lowest first, with the top bit set in every byte but the last. It takes as few bytes as it can. A *signed* number n is zigzag coded first, as 2n if it's 0 or more, and otherwise as -2n - 1.

| Part | Fields, in order |
|-|-|
| The header | The four bytes `VPB1`, the batch's id (signed), its total in cents (signed), and the number of records (unsigned) |
| Each record | The days since the previous record's value date, or since 1970-01-01 for the first (signed), the amount in cents (signed), the payee's size in bytes (unsigned), and the payee in UTF-8 |

Nothing follows the last record. Add up the amounts in more than 64 bits, or with wrapping, since only the whole sum is sure to fit.

## What's proved, and what isn't
**Proved,** for every input:
- Any signed 64-bit number is read back as it was written (src/varint.stet).
- A varint that's written takes at most ten bytes, and never ends with a zero continuation byte.
- Decoding a batch's file gives the payments that were encoded, in order, with the same dates, amounts and payees, and the same total (src/batch_file.stet).
- The check passes exactly when the payments agree with the batch's stored count and total, and their file has its `sealed_sha256`, if it has one. An export has a file only if it passes, and that file's records are those payments and add up to that total (src/verification.stet). Reading the payments from the database, in order, is only tested.
- An export that's built for a batch with a `sealed_sha256` has no file but one with that hash, and a batch that passed still does once it's sealed at its report's hash (src/verification.stet, src/exports.stet). Reading that hash from the database is only tested.
- A report's counts and totals are the stored ones and the payments' own, and it lists just the problems that the batch has. Its size and SHA-256 are those of the export's file. An export is the same after it's written as JSON and read back, as the cache does (src/verification.stet).
- The report and export routes return the export that was fetched for that batch. A download succeeds only if that export passed its check (src/exports.stet). Finding the current export in the cache, and the download's bytes and ETag, are only tested.
- The one route that seals does so only if the batch, fetched after it was locked, passes its check and has the hash that the operator sent, and that's the hash that it sends to be kept (src/batches.stet). That the lock keeps every edit out, and saving the hash, are only tested.
- Adding, correcting or removing payments moves the count and the total by exactly as much, and is refused for a sealed batch. Adding is also refused if the payments can't all be numbered (src/edits.stet). The rows that are sent for insertion are the payments to be added, in order and with consecutive numbers (src/batch_store.stet). Copying a request's fields into payments is only tested. So are locking, the first number that's used, and saving, apart from the check at the commit below.
- A partner's key is let in only as the partner that a lookup returned, and only if that's the one in the path (src/access.stet). The lookup, and that each query keeps to that partner's rows, are only tested.
- No sum or index in this program's own code can overflow or be out of range, apart from stepping a batch's count of payments (src/main.stet). That each new payment's number fits is checked again as its row is made.
- No code calls the library's function that changes a role, and no route calls those that add an admin (src/main.stet). That an account is added with the right role, and who can remove whom, are only tested.

**Checked at run time:**
- Each file is decoded and compared with the stored rows as it's built, and again as its batch is sealed.
- The database refuses a commit that moves a batch's payments and its count or total by different amounts, unless that mends the batch.
- It refuses an insert, an update or a delete that would change a sealed batch, and any truncate of the payments.
- It refuses to grow a batch past 100,000 payments, and keeps a batch's next number above all that it has had.
- Each call that works on batches as an operator is checked not to come from a partner's key, whatever its route's options say (src/access.stet).

The database's checks are triggers (src/database.stet), and so is what tells the cache of a change. They cover every route and every other program, but not one that turns triggers off, alters the tables or writes to `movement` itself. After such a change, restart each copy of the server, so that it checks its files again. Until then, a copy may go on giving the file that it has cached. The check finds any change to the file of a batch that has a `sealed_sha256`. In any other it finds a wrong count or total, but not a changed payee or date, or amounts that still add up.

**Only tested:**
- That the bytes are in the format above, by hand and by a separate decoder.
- That valid edits are accepted, and that the file, the report and the pages of payments then match a plain list.
- That the cache is used, and is never stale, even after another program's edit.
- That the triggers refuse what they should, and nothing else, and that an older database upgrades.
- That a partner reaches only its own batches and changes none, and that its replies don't depend on another's batch, apart from the ids of later batches (NOTES.md).
- Edits, fetches and seals that happen at once, and retries. test/two_copies.py does these across two copies of the built server.
- A full batch, which test/largest_batch.py runs through the built server.
