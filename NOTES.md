# Notes

## Rules that must always hold
1. An amount is read back as it was written, whatever 64-bit number it is.
2. A varint never takes more than ten bytes, and never ends with a zero continuation byte.
3. A batch's file holds exactly its stored payments, in order and with the same dates, and they add up to its stored total. Nobody is given a file or a report from before the last change to a payment.
4. Any file that's offered for a batch with a `sealed_sha256` has that hash, and an untouched batch is never withheld because it was sealed.
5. A batch's file is never offered if its check fails or it's withdrawn. Once a copy of the server has answered `check_failed`, its report shows the problem and it withholds the file, with no restart.
6. No request rejects or settles anything from a batch that fails its check.
7. No commit leaves a batch that added up disagreeing with its count or total.
8. A payment that a route adds goes at the end of its batch, under a number that the batch has never used.
9. No seal, take, rejection, settlement or withdrawal is undone, and a sealed or withdrawn batch's name, payments, count, total and hash never change. That holds for every program that leaves the triggers on, whatever settings it changes.
10. A batch is taken under one reference at most, and is never both taken and withdrawn, whatever happens at once.
11. A settled batch's paid and rejected payments add up exactly to its count and total, and never change.
12. A rename happens whole or not at all, covers the payments that have the old name at one moment, and counts exactly what it changed. It changes nothing of a payment but its payee, and nothing of another partner's.
13. A partner sees only its own batches. It can take them, reject their payments and settle them, and can change nothing else.
14. No request can give an account a higher role than it was added with.

## Other rules
### Accounts and partners
- There's one team, and every operator may work on every partner's batches.
- An operator who forgets their password is removed and added again.
- An empty ADMIN_ROLE counts as not set, as with the other settings, and one such as `2.0` counts as a whole number. A bad one stops the server even if no admin is being added.
- A partner's key works until it's revoked, even if the admin who issued it changes their password. It gets 404 for another partner's batches, and 401 on an operator's routes.
- A partner sees a batch as soon as it's started, and can download it with any of its keys until it's withdrawn.

### Batches and payments
- All batches are numbered from one sequence, so the gaps between a partner's own ids count the others' batches.
- An empty `state=` lists every batch.
- An empty batch has a file, and can be sealed.
- No route deletes a batch or moves it to another partner, though another program may while it's open.
- A correction keeps its payment's place and number. Of two corrections to one payment, the later wins.
- Payment numbers end at 2^63 - 1, which another program may have used. A request whose payments can't all be numbered adds none, and gets 409 `numbers_used_up` if nothing else refuses it.

### Renames
- A rename covers an open batch even if it fails its check. An edit or a seal that's sent at the same time comes wholly before the rename or wholly after.
- A rename doesn't wait for an import to end. If the batches that it finds change before it can lock them, ten times running, then the partner's new batches wait until it's done. Another program that edits one of those and then starts a batch, in one transaction, may then get a deadlock and have to retry.

### Steps and refusals
- A reference is compared exactly, with its case and spaces, and may be used for several batches. Neither it nor a reason may have a NUL (400).
- A take ignores `Idempotency-Key`, so a retry is always checked afresh, and gets 409 `settled` once the batch is. The other steps honor the header, as edits do.
- Taking a batch that has no `sealed_sha256` doesn't give it one.
- An operator's take, rejection or settlement gets 403 even if there's no such partner or batch.
- An edit to a sealed or withdrawn batch gets its 409 even if there's no such payment. A seal of a taken or settled batch gets 409 `sealed`, as an edit does.
- A download gets `withdrawn` before `check_failed`, and a rejection gets `no_such_position` before `total_too_large`.

### Other programs, damage and the cache
- Another program may edit an open batch, if it moves the count and the total to match in the same transaction. It should number a new payment above the batch's `last_number`, which the database then raises, and never lets fall.
- To reject payments, another program copies them into `rejection` with their positions, and moves the rejected count and total to match in the same transaction.
- An open batch never has a `sealed_sha256`. The database refuses that even with its triggers off.
- A batch's rows may disagree with its count or total if they were changed with the triggers off, or before the database checked that. No route repairs such a batch, since the service can't know which is right. It's offered again as soon as it's mended, which has to be done in one transaction.
- A cached file is also dropped when its batch is sealed, after a day, at a restart, or to make room. A copy that has refused a step with `check_failed` builds that batch's file afresh at every fetch, until one of its payments is edited or the copy restarts.
