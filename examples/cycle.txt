# Three jobs on three hosts wait in a circle, and a fourth is queued behind them.
host east: orders
host west: stock
host north: ledger

job billing on east: lock orders, work 50ms, lock stock, work 20ms
job restock on west at 10ms: lock stock, work 50ms, lock ledger, work 20ms
job audit on north at 20ms: lock ledger, work 50ms, lock orders, work 20ms
job export on west at 30ms: lock orders, work 20ms

network: loss 20%, repeat 10%, delay 1ms..30ms
crash west at 150ms for 500ms
