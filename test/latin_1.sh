#!/bin/sh
# Real arguments needn't be UTF-8. A log's name can be in Latin-1, but a movement's text can't.
set -eu
. "$(dirname "$0")/helpers.sh"

latin_1=$(printf 'J\366rn')
expect_exit 2 "$PROGRAM" add "$latin_1" boarding --id j1 --pilot "$latin_1" --ship Skua
expect_text err '--pilot has to be UTF-8'
[ ! -e "$latin_1" ]
expect_exit 0 "$PROGRAM" add "$latin_1" boarding --id j1 --pilot Jörn --ship Skua
expect_text "$latin_1" '"pilot":"Jörn"'
