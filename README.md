# Varint payment batch encoder
An HTTP service on Postgres that encodes batches of outgoing payments for settlement partners.
