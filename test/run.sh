#!/bin/sh
# Tries each command of the built program, $PROGRAM, in an empty folder.
set -eu

"$PROGRAM" init store
printf 'set masa 10\nset sal 4\nsell masa 3\n' | "$PROGRAM" run store > replies
printf '1: ok masa 10\n2: ok sal 4\n3: ok masa 7\n' | diff - replies

[ "$("$PROGRAM" get store masa)" = 7 ]
[ "$("$PROGRAM" check store)" = 'ok: 2 items in 1 file' ]
"$PROGRAM" list store > items
printf 'masa 7\nsal 4\n' | diff - items
"$PROGRAM" ranges store | grep -q 0001.pages
