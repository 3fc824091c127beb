# Reviews

## 2027-01-07, at 586eb50
A second look at the same code as the review below, whose bug and questions still stand. Two more bugs. The first takes a deliberate write to the database, and the second costs only time. No request gave me a wrong file, total or payment.

### Bug: another program can undo a settlement with the triggers on, and the batch can then be taken again
**Input.** Seal a batch of Ann 500 and Bo 700, take it as "run-1", and settle it. Run this in psql, with that batch's id:

    begin;
    update batch set is_settled = false, reference = null where id = 3;
    set local stet.notes = ' ';
    commit;

Then take the batch as "run-2".

**The right answer** is that the commit is refused, as it is without the `set local`, and that the take gets 409 `settled`. Rules 13 and 16 in NOTES.md say so. README.md says that the database's checks cover every program but one that turns triggers off, alters the tables or writes to `movement`, and this does none of those.

**What it did.** The commit succeeded, the batch showed as `sealed`, and the take got 200, which tells the partner to pay it a second time. The same line let me undo a withdrawal, after which the file was offered again. It also let me change a sealed batch's payee, though the report then caught that, with `seal_differs`.

I ran this as the service's own role. Postgres asks no special right for such a `set local`, so any role that may update `batch` should be able to do the same.

### Bug: renaming a few payments takes 30 seconds and fails, once the partner has a long history
**Input.** This is all through the routes, on Postgres 15 with autovacuum at its defaults. Unlike in the earlier review's bug, nothing else runs during the rename.
1. Give a partner 50 full batches that pay "Supplier 0" to "Supplier 19" in turn, and seal them all.
2. Wait two minutes, for Postgres to analyze `batch` and `payment`.
3. Start 100 batches, each with one payment to "Acme".
4. Send `POST /partners/:partner/rename-payee` with `{"old_payee": "Acme", "new_payee": "Acme Ltd"}`.

**The right answer** is 200 with 100 payments, in under a second. README.md gives about a second for 100,000, and a rename doesn't touch sealed batches.

**What it did.** It got 503 "it can't be done now" after 30 s, and renamed nothing. A retry took 29 s. A second run, with 100 more batches, also got 503, and held up a correction for nearly 4 s. Once Postgres had analyzed `batch` again, renaming those payments took 0.5 s.

With 10 batches in step 3 it took 4.7 s, even a minute later, since so few don't prompt a new analysis. With 40, and a history of 3, 10 or 25 full batches, it took 2, 4 or 9 s. It depends on what the history holds: with 5,000 payees in it, those three took under 0.1 s.

### For the owner to decide
1. **Restoring a backup lets a batch be paid twice, and README.md doesn't warn of it.** I dumped the database, went on working, and restored it, marked as a copy as the server library's manual says. A batch that had since been settled was taken under a new reference. One that had been withdrawn was taken with a key that had been revoked. A new batch got the id of a lost one, and partners see ids in their files. Should README.md list what to check after a restore, as it does for a stolen account?
2. **During an upgrade, an old copy that's still running weakens the new rules.** It gave out a withdrawn batch's file, as README.md warns, and answered edits to that batch with 500. A copy from before hashes were kept sealed a batch with no `sealed_sha256`, which leaves it open to question 3 of the earlier review. And a batch that the old build had sealed was taken with 200, though it might have been paid, as README.md also warns.
3. **README.md lists too few rights for another role.** With all rights on `payment`, and the three on `movement` that it names, changing a payee got "permission denied for table batch". So a program that only corrects payments has to be able to update `batch`, which is what the first bug uses.

### What else I tried, and found right
- **Upgrades** from the builds at 7466710 and 7c2e454, while they served edits and fetches. No request failed, and sessions, keys and idempotency keys carried over. The old copies saw a rename at once, and wouldn't start again.
- **A failing database link:** 1,800 connections cut at random, while six clients took 120 batches from start to settlement, retrying under idempotency keys. Nothing was lost or done twice.
- **Another program's writes** by `merge`, `copy`, upsert, a delete and an insert in one statement, and savepoints. Each showed in an open batch's next file, and was refused on a sealed one. So was undoing a settlement with `reset all` or `set constraints`. Payments numbered 0 and below can be paged, corrected and removed, and one was rejected.
- **Accounts:** names that differ only in case or in how an accent is written, odd and long passwords, an admin removing itself, a key on `/logout` and `/password`, and replacing a stolen admin, even when the thief has taken the new name.
- **Input:** repeated and unknown JSON fields, quoted and null amounts, half a surrogate pair, bad UTF-8, and a date with a time.
- **Size:** 16 of the largest batches fetched, sealed and taken at once, each in under 3 s, and fetched and taken so with 512 MB. The cache holds one for each 512 MB, as README.md says. Adding, listing and rejecting stayed quick beside two million other payments.

I couldn't create a second role in the development database, so to try the rights I took rights away from the service's own. As the issue asked, I didn't check what README.md calls proved.

## 2027-01-07, at ca178f5
One bug, which costs time and loses no data. I found no wrong file, total or payment, and no way into another partner's batches.

### Bug: a rename crawls, or fails, while new batches are being started for that payee
**Input.** A partner has ten full open batches that pay "Cy", and one open batch with one payment to "Ann".
1. One client imports batches for that partner, in a loop: it starts a batch, adds payments to "Ann" and "Bo" in one request, and sleeps 0.1 s.
2. Meanwhile, send `POST /partners/:partner/rename-payee` with `{"old_payee": "Ann", "new_payee": "Zed"}`.
3. Two seconds later, withdraw the batch that had Ann's payment at the start.

**The right answer** is 200 in about a second, since that rename takes 0.4 s with no import. NOTES.md says that a rename covers the payments that have the old name at one moment, and that an edit at the same time comes wholly before or after it. So later batches needn't hold it up.

**What it did.** The rename ran for 30 s, got 503 "it can't be done now", and renamed nothing. The withdrawal waited 28 s for it. Three more runs, which also had the batches imported so far, gave 200 after 29 s, 200 after 14 s, and 503 after 30 s. With no import, none took over 0.8 s.

It doesn't need large batches. With 1,000 open batches of one payment to Ann, the same import took the rename from 0.4 s to between 2 and 16 s, in four runs.

### For the owner to decide
README.md or NOTES.md names each of these gaps, apart from the last. I tried each, and each could hurt someone.
1. **A rename is silent about the sealed batches that it passes over.** With Ann in one sealed batch, the reply is `{"payment_count": 0, "batch_ids": []}`, just as if she had no payments, and the partner can then take that batch. The ticket asks for all batches, and wants no payment missed. Should the reply list the sealed ones that still have the old name? This is the open question in NOTES.md.
2. **A batch that fails its check can still be rejected from and settled.** I took a batch of Ann 5, and changed the row to Eve 900 with the triggers off. Rejecting position 1 recorded 900 as rejected, and the batch then settled for good with -895 paid.
3. **A sealed batch with no `sealed_sha256` can be made to pay someone else.** I sealed one by SQL, and changed its payee with the triggers off. The new file was offered, and its take got 200. Batches that were sealed before hashes were kept have no hash either.
4. **A copy goes on saying that a batch passes after it has itself found otherwise.** With a sealed batch's payee changed in the same way, a take got 409 `check_failed`, "Its report says why". That copy's report still said `passed` with no problems, and it still gave the file as it was sealed, while a second copy withheld it.
5. **An `Idempotency-Key` protects only the account that sent it.** The same request and key from a second operator added the payment again. The server library's manual also says that a key is forgotten after a day, which I didn't wait for. README.md promises that a retry changes nothing, and gives neither limit.

### What else I tried, and found right
- **Input:** amounts at and past 64 bits, or with a point or an exponent. The first and last dates, and impossible ones. Payees with quotes, braces, NUL, wildcards and emoji, added and renamed. Bad paging and filters, and conditional and ranged downloads.
- **Strangers:** another partner's key, a key on operators' routes, an operator on a partner's, and one idempotency key from two partners. Removing an admin and revoking a key took effect at once on the other copy.
- **At once:** 4,400 random edits, renames, steps and downloads from ten clients across two copies, and then every batch's rejections and file against its rows. Seven kinds of request, each against eight kinds of uncommitted write by another program.
- **Repeats and restarts:** retries after a new login and a new password. A copy killed during a rename of a million payments, which changed none, and whose retry renamed them all, once.
- **Size:** full batches with the longest payees and the widest amounts and dates, fetched by 48 clients at once. One was also fetched with 256 MB of memory, and rejected in full and settled. A rename across 16,000 batches took 6 s.

I didn't try an upgrade from an older build, or writing as another database role.

### What README.md calls proved
In a scratch copy I made five slips at once, and all 100 claims were still proved:
- A settlement returned without checking or saving anything, for one `paid_count`.
- A rejection used the batch's own reference in place of the one that was sent.
- A rejection dropped one of its positions.
- A correction removed its payment, for one number.
- A rename changed every payee but the old one, in all of the partner's batches.

The program has none of these slips. They show that the rules are proved, but for the most part not that the routes apply them. README.md is corrected to say so.
