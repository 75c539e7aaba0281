# A probe from export comes home by way of restock and billing, but that was never a cycle: restock
# was aborted, for its cycle with billing, before billing began to wait for export.
host east: orders
host west: stock
host north: ledger
host south: mail

job billing on east: lock orders, work 200ms, lock stock, lock ledger
job restock on west: lock stock, lock mail, work 10ms, lock orders
job export on north at 10ms: lock ledger, lock mail

# The probe is held up after it passes restock, and export doesn't hear that it has been granted mail.
link west to east at 110ms for 10ms: delay 400ms
link south to north at 150ms for 500ms: loss 100%
