# Prints a script of `jobs` jobs that each lock three of `accounts` accounts. Every awk draws the
# same numbers.
function below(n) { state = state * 48271 % 2147483647; return state % n }

BEGIN {
  state = 1
  for (h = 0; h < 5; h++) {
    printf "host h%d: a%d", h, h
    for (a = h + 5; a < accounts; a += 5) printf ", a%d", a
    printf "\n"
  }
  for (j = 0; j < jobs; j++) {
    host = below(5)
    a = below(accounts)
    do b = below(accounts); while (b == a)
    do c = below(accounts); while (c == a || c == b)
    printf "job j%d on h%d at %dms: ", j, host, j * 20
    printf "lock a%d, work 20ms, lock a%d, work 20ms, lock a%d, work 20ms\n", a, b, c
  }
  print "network: loss 10%, repeat 5%, delay 1ms..20ms"
}
