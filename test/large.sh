#!/bin/sh
# Runs each command on a large mill: 50,000 rolls and 500 customers. Customer 0 matches 2,000 of the
# rolls, and orders half of them at once.
set -eu

awk 'BEGIN {
  srand(1)
  printf "{\"holders\":{},\"rolls\":{"
  for (n = 0; n < 50000; n++) {
    shade = n < 2000 ? 0 : 1 + n % 499
    printf "%s\"R%d\":{\"color\":{\"l\":%.2f,\"a\":%.2f,\"b\":%.2f},\"length\":50}", (n ? "," : ""), n,
      49.72 + rand() * 0.56, shade % 25 * 3 - 0.28 + rand() * 0.56, int(shade / 25) * 3 - 0.28 + rand() * 0.56
  }
  printf "},\"accounts\":["
  for (n = 0; n < 500; n++) {
    printf "%s{\"approval\":{\"customer\":\"C%d\",\"shade\":\"navy\",\"tolerance\":1,", (n ? "," : ""), n
    printf "\"sample\":{\"l\":50,\"a\":%d,\"b\":%d}},\"orders\":{},\"deliveries\":[]}", n % 25 * 3, int(n / 25) * 3
  }
  printf "]}"
}' > shade.json

# Runs a command, and checks its exit code and that it prints this text.
check() {
  expected_code=$1 text=$2
  shift 2
  code=0
  "$PROGRAM" "$@" > out 2>&1 || code=$?
  if [ "$code" != "$expected_code" ] || ! grep -qF -- "$text" out; then
    echo "$*: expected exit code $expected_code and '$text', but got $code: $(tail -n 5 out)"
    exit 1
  fi
}

check 0 'Added roll' add-roll X1 100 -200 200 1000000
check 0 'Removed roll' remove-roll X1
check 0 'approved' approve New red 0 200 -200 --tolerance 100
check 0 'Added order' order A1 C0 navy 50000
check 0 'Picked: 1,000 rolls, 50000.00 m' pick A1
check 0 'Picked: 1,000 rolls, 50000.00 m' list A1
check 0 'from 50000.00 m to 1000000.00 m' amend A1 1000000
check 0 'PICK AGAIN: 950000.00 m' list A1
check 0 'from 1000000.00 m to 0.01 m' amend A1 0.01
check 0 'from 0.01 m to 50000.00 m' amend A1 50000
check 0 'Picked: 1,000 rolls, 50000.00 m' list A1
picked=$(grep -o '^R[0-9][0-9]*' out)
check 1 'Given but not picked: X1, X10, ' ship A1 $(seq -f 'X%g' 1 1000)
check 0 'The order is complete' ship A1 $picked
check 0 'running out' order A2 C0 navy 1000000
check 3 'SHORT: 950000.00 m' pick A2
check 0 '950000.00' orders
check 0 'Released' release A2
check 0 'Canceled' cancel A2
check 0 'Free: 49,000 rolls' rolls
check 0 '50000.00' stock
check 0 'order A1: 1,000 rolls' history C0 navy

# One of 1,000 rolls is cut, and customer 500 waits for its rest.
check 0 'approved' approve C500 navy 50 0 0 --tolerance 1
check 0 'at most 49975.00 m' order A3 C0 navy 49975 --over 0
check 0 'at most 2000000.00 m' order B1 C500 navy 1000000 --over 100
check 0 'CUT: take 25.00 m' pick A3
check 1 'a cut is planned' amend A3 50000
check 3 'LATER: 25.00 m' pick B1
check 0 'Released' release A3
check 0 'Free: 49,000 rolls, 2450000.00 m' rolls
check 0 'CUT: take 25.00 m' pick A3
check 0 'is back in stock with 25.00 m' ship A3 $(grep -o '^R[0-9/][0-9/]*' out)
check 0 'Free: 48,001 rolls, 2400025.00 m' rolls
