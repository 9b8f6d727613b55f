#!/bin/sh
# Tries each command of the built program, $PROGRAM, in an empty folder.
set -eu

"$PROGRAM" init store
printf 'set masa 10\nset sal 4\nsell masa 3\n' | "$PROGRAM" run store > replies
printf '1: ok masa 10\n2: ok sal 4\n3: ok masa 7\n' | diff - replies

[ "$("$PROGRAM" get store masa)" = 7 ]
[ "$("$PROGRAM" check store)" = 'ok: 2 items in 1 file' ]
"$PROGRAM" list store > items
printf 'masa 7\nsal 4\n' | diff - items
"$PROGRAM" ranges store | grep -q 0001.pages

# A split may put its new file on another disk, which is linked into the store and allowed by name.
mkdir other-disk
ln -s "$PWD/other-disk" store/annex
if "$PROGRAM" split store --to annex 2> error; then exit 1; fi

export STOCK_DISKS="$PWD/other-disk"
"$PROGRAM" split store --to annex > replies
name=$(ls other-disk | grep -x '0002-[0-9a-f]\{8\}\.pages')
grep -q "ok split 0001.pages at sal into annex/$name" replies
[ -s "other-disk/$name" ]
"$PROGRAM" list store | diff - items

"$PROGRAM" join store sal > replies
[ -z "$(ls other-disk)" ]
"$PROGRAM" list store | diff - items

# A copy shares the linked file, so it's refused. A copy that follows links has its own.
"$PROGRAM" split store --to annex > replies
cp -a store trial
if echo 'sell sal 1' | "$PROGRAM" run trial 2> error; then exit 1; fi
grep -q 'copied or moved.*adopt' error
cp -aL store whole
echo 'sell sal 1' | "$PROGRAM" run whole > replies

mv store moved
if "$PROGRAM" join moved sal 2> error; then exit 1; fi
[ "$("$PROGRAM" adopt moved)" = ok ]
"$PROGRAM" join moved sal > replies
"$PROGRAM" list moved | diff - items

# A run stops once its folder has been moved, even if it's working from inside that folder.
"$PROGRAM" backup moved night > replies
for name in "$PWD/shop" .; do
  rm -rf shop broken
  cp -a night shop
  : > replies
  code=0
  {
    echo 'sell sal 1'
    for _ in $(seq 300); do [ -s replies ] || sleep 0.1; done
    mv shop broken
    cp -a night shop
    echo 'sell sal 1'
  } | (cd shop && "$PROGRAM" run "$name") > replies 2> error || code=$?
  [ "$code" = 2 ]
  grep -q 'was moved or replaced' error
  [ "$(cat replies)" = '1: ok sal 3' ]
  [ "$("$PROGRAM" get broken sal)" = 3 ]
  diff -r night shop
done
