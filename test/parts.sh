#!/bin/sh
# An order has shipped 5,000 rolls and then a scrap, and 5,000 more are picked for it. Just one of
# those is beyond the tolerance, and from just one that shipped.
set -eu

awk 'function roll(n) {
  return sprintf("\"R%d\":{\"color\":{\"l\":50,\"a\":%s,\"b\":0},\"length\":50}", n,
    n == 2500 ? 0.5 : n == 7500 ? -0.51 : 0)
}
function rolls(from, to) { for (n = from; n <= to; n++) printf "%s%s", (n > from ? "," : ""), roll(n) }
BEGIN {
  printf "{\"rolls\":{"
  rolls(0, 10000)
  printf "},\"holders\":{"
  for (n = 0; n <= 5000; n++) printf "%s\"R%d\":{\"account\":0,\"delivery\":%d}", (n ? "," : ""), n, n == 5000
  printf "},\"accounts\":[{\"approval\":{\"customer\":\"Acme\",\"shade\":\"navy\",\"tolerance\":1,"
  printf "\"sample\":{\"l\":50,\"a\":0,\"b\":0}},\"orders\":{\"A1\":{\"length\":500050}},\"deliveries\":["
  printf "{\"order\":\"A1\",\"shipped\":\"2027-01-04\",\"rolls\":{"
  rolls(0, 4999)
  printf "}},{\"order\":\"A1\",\"shipped\":\"2027-01-05\",\"rolls\":{"
  rolls(5000, 5000)
  printf "}}]}]}"
}' > shade.json

for command in pick list; do
  "$PROGRAM" "$command" A1 > out
  [ "$(tail -n 3 out)" = "Picked: 5,000 rolls, 250000.00 m. The order needs 250000.00 m.
These rolls differ from one another by up to 0.51.
CAUTION: these rolls differ from those already sent for this order by up to 1.01, which is beyond the tolerance." ]
done
