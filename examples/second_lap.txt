# Both laps of export's probe come home round cycles that never were. The first goes by way of
# restock and billing, as in phantom.txt. The second goes by way of restock2 and billing2, and has
# to be judged by the time of its own launch. Only restock and restock2 are aborted.
host east: orders
host west: stock
host east2: orders2
host west2: stock2
host north: ledger
host south: mail

job billing on east: lock orders, work 200ms, lock stock, lock ledger
job restock on west: lock stock, lock mail, work 10ms, lock orders
job billing2 on east2: lock orders2, work 800ms, lock stock2, lock ledger
job restock2 on west2 at 5ms: lock stock2, lock mail, work 400ms, lock orders2
job export on north at 10ms: lock ledger, lock mail

link west to east at 110ms for 10ms: delay 400ms
link west2 to east2 at 610ms for 10ms: delay 400ms
link south to north at 750ms for 600ms: loss 100%
