#!/bin/sh
# Splits a million items under sales that outpace the copy, and then joins them again.
set -eu

awk 'BEGIN { for (n = 0; n < 1000000; n++) printf "set sku-%07d 100\n", n }' > delivery
awk 'BEGIN { for (n = 0; n < 50000; n++) printf "sell sku-%07d 1\n", n * 7919 % 1000000 }' > sales
awk 'NR == FNR { sold[$2]++; next } { print $2, ($2 in sold ? $3 - sold[$2] : $3) }' \
  sales delivery > expected

"$PROGRAM" init store
"$PROGRAM" run store < delivery > replies
size_before=$(wc -c < store/0001.pages)

{ echo split; cat sales; } | "$PROGRAM" run store --batch 500 --step 128 > replies
grep -q '^1: ok split .* edits waited [1-9]' replies
tail -n 1 replies | grep -q '^50001: ok sku-'  # The split ended before the sales did.
[ "$(wc -c < store/0001.pages)" -lt $((size_before * 2 / 3)) ]
[ "$("$PROGRAM" check store)" = 'ok: 1,000,000 items in 2 files' ]
"$PROGRAM" list store | cmp - expected
[ "$("$PROGRAM" backup store night)" = 'ok: 1,000,000 items in 2 files' ]
"$PROGRAM" list night | cmp - expected

"$PROGRAM" run store --max-size 1G --quiet-traffic 2000000 < /dev/null > replies
[ "$("$PROGRAM" check store)" = 'ok: 1,000,000 items in 1 file' ]
"$PROGRAM" list store | cmp - expected

# Requests that are made from `list` go straight into a run on the same store.
"$PROGRAM" list store | awk '{ print "sell", $1, $2 }' | "$PROGRAM" run store > replies
[ "$(grep -c ' 0$' replies)" = 1000000 ]
