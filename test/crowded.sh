#!/bin/sh
# 500 regulars all match the same 50,000 rolls of 50 m, and each has two orders of 2,400 m.
set -eu

awk 'BEGIN {
  color = "{\"l\":50,\"a\":0,\"b\":0}"
  order = "{\"length\":2400,\"is_canceled\":false}"
  printf "{\"holders\":{},\"rolls\":{"
  for (n = 0; n < 50000; n++) printf "%s\"R%d\":{\"color\":%s,\"length\":50}", (n ? "," : ""), n, color
  printf "},\"accounts\":["
  for (n = 0; n < 500; n++) {
    printf "%s{\"approval\":{\"customer\":\"C%d\",\"shade\":\"navy\",\"tolerance\":1,", (n ? "," : ""), n
    printf "\"sample\":%s},\"orders\":{\"A%d\":%s,\"B%d\":%s},\"deliveries\":[]}", color, n, order, n, order
  }
  printf "]}"
}' > shade.json

"$PROGRAM" stock > out 2> warnings
[ "$(grep -c ' 2500000.00  2395200.00  4800.00 ' out)" = 500 ]
[ ! -s warnings ]

# This leaves exactly one usual order over, so only the customer who now orders more is low.
"$PROGRAM" order X1 C0 navy 97600 > out 2> warnings
[ "$(grep -c 'is running out' warnings)" = 1 ]
"$PROGRAM" order X2 C0 navy 0.01 > out 2> warnings
[ "$(grep -c 'which leaves 0.01 m too little' warnings)" = 499 ]

# A longer order changes everyone's warning.
"$PROGRAM" amend X2 0.02 > out 2> warnings
[ "$(grep -c 'which leaves 0.02 m too little' warnings)" = 499 ]
