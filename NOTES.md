# Notes

## Open questions
- Should the database also stop another program from rejecting or settling a batch that fails its check? The ticket says that nothing is rejected or settled from one, and its cases are all requests. The routes refuse. Another program's step, like its take, is held only to the batch's state, since a trigger would have to encode the file to check its hash.

## Rules that must always hold
1. An amount is read back as it was written, whatever 64-bit number it is.
2. A varint never takes more than ten bytes, and never ends with a zero continuation byte.
3. A batch's file holds exactly its stored payments, in order and with the same dates, and they add up to its stored total.
4. A batch whose check fails is never offered for download.
5. Nobody is given a file or a report from before the last change to a payment.
6. A sealed or withdrawn batch's name, payments, count, total and hash never change.
7. A partner sees only its own batches. It can take them, reject their payments and settle them, and can change nothing else.
8. No commit leaves a batch that added up disagreeing with its count or total.
9. A payment that a route adds goes at the end of its batch, under a number that the batch has never used.
10. Any file that's offered for a batch with a `sealed_sha256` has that hash.
11. An untouched batch is never withheld because it was sealed.
12. No request can give an account a higher role than it was added with.
13. A batch is taken under one reference at most, and is never both taken and withdrawn, whatever happens at once.
14. A settled batch's paid and rejected payments add up exactly to its count and total, and never change.
15. A withdrawn batch's file is never offered.
16. No program that leaves the triggers on can undo a seal, a take, a rejection, a settlement or a withdrawal, or change a sealed or withdrawn batch, whatever settings it changes.
17. A rename changes nothing of a payment but its payee, and nothing of another partner's.
18. A rename happens whole or not at all, covers the payments that have the old name at one moment, and counts exactly what it changed.
19. No request rejects or settles anything from a batch that fails its check.
20. Once a copy of the server has answered `check_failed`, its report shows the problem and it withholds the file, with no restart.

## Other rules
- A partner may still fetch a batch once it's sealed, taken or settled, with any of its keys.
- There may be several partners, and each batch is for one of them.
- A payment has a payee, as free text, beside its amount and value date.
- All batches are numbered from one sequence, so the gaps between a partner's own ids count the others' batches.
- There's one team, and every operator may work on every partner's batches.
- A batch holds at most 100,000 payments (409 `batch_full`), whichever program adds them, and one request adds at most 1,000.
- Payment numbers end at 2^63 - 1, which another program may have used. A request whose payments can't all be numbered adds none, and gets 409 `numbers_used_up` if nothing else refuses it. Removing payments frees no number.
- A payee is 1 to 100 bytes. A partner's or a batch's name is 1 to 100 characters, and no two partners have the same one.
- An amount may be zero or negative. An edit is refused if the batch's total would no longer fit in a signed 64-bit number (409 `total_too_large`).
- A value date is in the years 1 to 9999. It may be in the past, or before the previous payment's.
- Payments are in the order that they were added. A correction keeps its payment's place and number, and a removed payment's number isn't used again. Of two corrections to one payment, the later wins.
- A rename covers the batches that are open at its moment, even one that fails its check. An edit or a seal that's sent at the same time comes wholly before it or wholly after.
- A rename doesn't wait for an import to end. If the batches that it finds change before it can lock them, ten times running, then the partner's new batches wait until it's done. Another program that edits one of those and then starts a batch, in one transaction, may then get a deadlock and have to retry.
- A partner sees a batch as soon as it's started, and can download it until it's withdrawn. Only a take gives it the right to pay.
- A reference is compared exactly, with its case and spaces, and may be used for several batches. Neither it nor a reason may have a NUL (400).
- A take ignores `Idempotency-Key`, so a retry is always checked afresh, and gets 409 `settled` once the batch is. The other steps honor the header, as edits do.
- Taking a batch that has no `sealed_sha256` doesn't give it one.
- An operator's take, rejection or settlement gets 403 even if there's no such partner or batch. `no_such_position` comes before `total_too_large`.
- An edit to a withdrawn batch gets 409 `withdrawn` even if there's no such payment, as one to a sealed batch gets `sealed`. A download gets `withdrawn` even if the check fails too.
- A second seal of a taken or settled batch gets 409 `sealed`, as an edit does, and not its state's code.
- An empty `state=` lists every batch.
- Another program may take a step, if the batch's state allows it, and the check isn't run for that. To reject payments, it copies them into `rejection` with their positions, and moves the rejected count and total to match in the same transaction.
- An empty batch has a file, and can be sealed. No batch can be unsealed. No route deletes one or moves it to another partner, though another program may while it's open.
- Another program may edit an open batch, if it moves the count and the total to match in the same transaction. It should number a new payment above the batch's `last_number`, which the database then raises, and never lets fall.
- A batch fails its check if its rows disagree with its count or total, as they may if they were changed with the database's triggers off, or before rule 8 was enforced. No route repairs that, since the service can't know which is right. It's offered again as soon as it's mended, which has to be done in one transaction.
- An open batch never has a `sealed_sha256`. The database refuses that even with its triggers off.
- No program can truncate the payments, even if no batch is sealed. It has to delete them. Nor can it truncate the rejections.
- A cached file is also dropped when its batch is sealed, after a day, at a restart, or to make room. A copy that has refused a step with `check_failed` builds that batch's file afresh at every fetch, until one of its payments is edited or the copy restarts.
- A partner's key works until it's revoked, even if the admin who issued it changes their password. It gets 404 for another partner's batches, and 401 on an operator's routes.
- An empty ADMIN_ROLE counts as not set, as with the other settings, and one such as `2.0` counts as a whole number. A bad one stops the server even if no admin is being added.
- An operator who forgets their password is removed and added again.
