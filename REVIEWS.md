# Reviews

## 2027-01-07, at ca178f5
One bug, which costs time and loses no data. I found no wrong file, total or payment, and no way into another partner's batches.

### Bug: a rename crawls, or fails, while new batches are being started for that payee
**Input.** A partner has ten full open batches that pay "Cy", and one open batch with one payment to "Ann".
1. One client imports batches for that partner, in a loop: it starts a batch, adds payments to "Ann" and "Bo" in one request, and sleeps 0.1 s.
2. Meanwhile, send `POST /partners/:partner/rename-payee` with `{"old_payee": "Ann", "new_payee": "Zed"}`.
3. Two seconds later, withdraw the batch that had Ann's payment at the start.

**The right answer** is 200 in about a second, since that rename takes 0.4 s with no import. NOTES.md says that a rename covers the payments that have the old name at one moment, and that an edit at the same time comes wholly before or after it. So later batches needn't hold it up.

**What it did.** The rename ran for 30 s, got 503 "it can't be done now", and renamed nothing. The withdrawal waited 28 s for it. Three more runs, which also had the batches imported so far, gave 200 after 29 s, 200 after 14 s, and 503 after 30 s. With no import, none took over 0.8 s.

It doesn't need large batches. With 1,000 open batches of one payment to Ann, the same import took the rename from 0.4 s to between 2 and 16 s, in four runs.

### For the owner to decide
README.md or NOTES.md names each of these gaps, apart from the last. I tried each, and each could hurt someone.
1. **A rename is silent about the sealed batches that it passes over.** With Ann in one sealed batch, the reply is `{"payment_count": 0, "batch_ids": []}`, just as if she had no payments, and the partner can then take that batch. The ticket asks for all batches, and wants no payment missed. Should the reply list the sealed ones that still have the old name? This is the open question in NOTES.md.
2. **A batch that fails its check can still be rejected from and settled.** I took a batch of Ann 5, and changed the row to Eve 900 with the triggers off. Rejecting position 1 recorded 900 as rejected, and the batch then settled for good with -895 paid.
3. **A sealed batch with no `sealed_sha256` can be made to pay someone else.** I sealed one by SQL, and changed its payee with the triggers off. The new file was offered, and its take got 200. Batches that were sealed before hashes were kept have no hash either.
4. **A copy goes on saying that a batch passes after it has itself found otherwise.** With a sealed batch's payee changed in the same way, a take got 409 `check_failed`, "Its report says why". That copy's report still said `passed` with no problems, and it still gave the file as it was sealed, while a second copy withheld it.
5. **An `Idempotency-Key` protects only the account that sent it.** The same request and key from a second operator added the payment again. The server library's manual also says that a key is forgotten after a day, which I didn't wait for. README.md promises that a retry changes nothing, and gives neither limit.

### What else I tried, and found right
- **Input:** amounts at and past 64 bits, or with a point or an exponent. The first and last dates, and impossible ones. Payees with quotes, braces, NUL, wildcards and emoji, added and renamed. Bad paging and filters, and conditional and ranged downloads.
- **Strangers:** another partner's key, a key on operators' routes, an operator on a partner's, and one idempotency key from two partners. Removing an admin and revoking a key took effect at once on the other copy.
- **At once:** 4,400 random edits, renames, steps and downloads from ten clients across two copies, and then every batch's rejections and file against its rows. Seven kinds of request, each against eight kinds of uncommitted write by another program.
- **Repeats and restarts:** retries after a new login and a new password. A copy killed during a rename of a million payments, which changed none, and whose retry renamed them all, once.
- **Size:** full batches with the longest payees and the widest amounts and dates, fetched by 48 clients at once. One was also fetched with 256 MB of memory, and rejected in full and settled. A rename across 16,000 batches took 6 s.

I didn't try an upgrade from an older build, or writing as another database role.

### What README.md calls proved
In a scratch copy I made five slips at once, and all 100 claims were still proved:
- A settlement returned without checking or saving anything, for one `paid_count`.
- A rejection used the batch's own reference in place of the one that was sent.
- A rejection dropped one of its positions.
- A correction removed its payment, for one number.
- A rename changed every payee but the old one, in all of the partner's batches.

The program has none of these slips. They show that the rules are proved, but for the most part not that the routes apply them. README.md is corrected to say so.
