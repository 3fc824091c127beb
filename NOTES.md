# Notes

## Open questions
- **May a partner still fetch a batch once it's sealed?** SPEC.md says that partners fetch "until the batch is sealed". That's read as the end of the changes, and not of their access: a sealed batch stays available, and its report says that it's final.
- **Is there more than one partner?** SPEC.md speaks of "a settlement partner" and of "partner systems". There may be several here. Each batch is for one of them, and the others can't see it.
- **What else is in a payment?** SPEC.md names only an amount and a value date. A payment also has a payee here, as free text, since the partner has to know whom to pay.

## Rules that must always hold
1. An amount is read back as it was written, whatever 64-bit number it is.
2. A varint never takes more than ten bytes, and never ends with a zero continuation byte.
3. A batch's file holds exactly its stored payments, in order and with the same dates, and they add up to its stored total.
4. A batch whose check fails is never offered for download.
5. Nobody is given a file or a report from before the last change to a payment.
6. A sealed batch never changes.
7. A partner sees only its own batches, and can't change any.
