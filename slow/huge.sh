#!/bin/sh
# Moves one film of over 4 GiB and sends another. Run it in an empty folder with 9 GB free, with the
# built program's path in PROGRAM.
set -e

mkdir ship target
truncate -s 4100M ship/old-film target/film target/sequel
echo 'the end' >> target/sequel
film=$(stat -c %i ship/old-film)

"$PROGRAM" inventory --tree ship --ship Aurora --out aurora.inv
"$PROGRAM" build target aurora.inv --out update
[ "$(ls update/contents | wc -l)" = 1 ]
"$PROGRAM" apply update --tree ship --work work

[ "$(stat -c %i ship/film)" = "$film" ]
diff -r ship target
rm -rf ship target update work
