# What the scripts in test/ and slow/ share. They read this file with `.`, so it has no #! line.

# Prints a script of $1 jobs that each lock three of $2 accounts.
transfers() { awk -v jobs="$1" -v accounts="$2" -f "$(dirname "$0")/../test/transfers.awk"; }

# Prints a cycle of $1 jobs, each on its own host. Job i locks resource i, works for $3 or else
# 10ms, and then waits for job i + $2. Host i has resource i + $4, or else its own job's.
ring() {
  awk -v size="$1" -v step="$2" -v work="${3:-10ms}" -v shift="${4:-0}" 'BEGIN {
    for (i = 0; i < size; i++) printf "host h%d: r%d\n", i, (i + shift) % size
    for (i = 0; i < size; i++)
      printf "job j%d on h%d: lock r%d, work %s, lock r%d\n", i, i, i, work, (i + size + step) % size
  }'
}

# Checks that the total named $1, which is Messages or Reruns, is at most $2 in the file $3. If that
# has several reports, their totals are added up.
expect_at_most() {
  total=$(awk -v label="$1:" '$1 == label { sum += $2; found = 1 } END { if (found) printf "%.0f", sum }' "$3")
  [ "$total" -le "$2" ] || { echo "$1: expected at most $2, but got '$total'"; exit 1; }
}
