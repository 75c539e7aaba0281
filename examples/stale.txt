# The job report sends a probe while it waits for orders. The probe is held up, and comes home when
# report has got orders and is waiting for stock instead. Nobody is aborted.
host east: orders
host west: stock, printer

job billing on east: lock orders, work 150ms
job restock on west: lock stock, work 1s
job report on west at 10ms: lock printer, lock orders, lock stock

link west to east at 100ms for 50ms: delay 400ms
