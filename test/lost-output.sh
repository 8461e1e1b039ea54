#!/bin/sh
# A picking list that can't be written is reported, and `list` prints it again.
set -eu

[ -w /dev/full ] || { echo "there's no /dev/full" > "$SKIP_FILE"; exit 0; }

"$PROGRAM" approve Acme navy 50 0 0 --tolerance 1 > /dev/null
"$PROGRAM" add-roll R1 50 0 0 50 > /dev/null
"$PROGRAM" order A1 Acme navy 50 > /dev/null

code=0
"$PROGRAM" pick A1 > /dev/full 2> errors || code=$?
[ "$code" = 2 ]
grep -q '^shade: the command was carried out, but its output was lost' errors
"$PROGRAM" list A1 | grep -q '^Picked: 1 roll, 50.00 m'

# A change gives each warning once, so it mustn't be lost along with the output.
code=0
"$PROGRAM" order A2 Acme navy 50 > /dev/full 2> errors || code=$?
[ "$code" = 2 ]
grep -q '^shade: warning: navy for Acme is running out' errors

# Nor does any later command say that a list is void.
"$PROGRAM" approve Brook red 40 0 0 --tolerance 1 > /dev/null
"$PROGRAM" add-roll R2 40 0.9 0 30 > /dev/null
"$PROGRAM" order B1 Brook red 100 > /dev/null
"$PROGRAM" pick B1 | grep -q '^SHORT'
"$PROGRAM" add-roll R3 40 -0.2 0 100 > /dev/null

code=0
"$PROGRAM" pick B1 > /dev/full 2> errors || code=$?
[ "$code" = 2 ]
grep -qx 'shade: VOID: the earlier list for order B1 no longer holds. Put back: R2.' errors
