#!/bin/sh
# Updates a tree of 20,000 files, with one at a path that's too long for a single system call.
set -e

python3 - <<'PYTHON'
import os

for top in ("ship", "target"):
    for number in range(20_000):
        folder = f"{top}/deck{number % 20}/zone{number % 200}"
        is_stale = top == "ship" and number % 10 == 0
        os.makedirs(folder, exist_ok=True)
        with open(f"{folder}/sign{number}", "w") as sign:
            sign.write(f"{number} {'stale' if is_stale else 'fresh'}")

os.chdir("target")
for _ in range(30):
    os.mkdir("d" * 200)
    os.chdir("d" * 200)
with open("deep", "w") as deep:
    deep.write("deep")
PYTHON

describe() { (cd "$1" && find . -mindepth 1 -printf '%y %m %p\n' | sort); }

"$PROGRAM" inventory --tree ship --ship Aurora --out aurora.inv
"$PROGRAM" build target aurora.inv --out update
[ "$(ls update/contents | wc -l)" = 2001 ]
[ "$(wc -c < update/manifest.json.gz)" -lt 1000000 ]
"$PROGRAM" apply update --tree ship --work work

describe ship > first
describe target > second
cmp first second
for deck in $(seq 0 19); do diff -r "ship/deck$deck" "target/deck$deck"; done
[ "$(find ship -name deep -size 4c | wc -l)" = 1 ]
rm -rf ship target work
