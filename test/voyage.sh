#!/bin/sh
# Takes the built program through a whole update on a real disk, with what the simulated one lacks:
# odd names, pipes, and links that lead anywhere.
set -e

expect_exit() {
  expected=$1
  shift
  code=0
  "$PROGRAM" "$@" > out 2> err || code=$?
  [ "$code" = "$expected" ] || { echo "$*: exit code $code, not $expected"; cat out err; exit 1; }
}

# Prints each entry's kind, mode, path and link target, and each file's digest.
describe() {
  (cd "$1" && find . -mindepth 1 -printf '%y %m %p %l\n' -type f -exec sha256sum {} \; | sort)
}

expect_same() {
  describe "$1" > first
  describe "$2" > second
  cmp first second
}

mkdir -p target/films target/signs/empty ship/old outside
head -c 3000000 /dev/urandom > target/films/voyage.mp4
echo welcome > "target/signs/$(printf 'caf\351 \033[2J\nmenu')"
echo welcome > 'target/signs/-rf *'
: > target/signs/blank
echo '#!/bin/sh' > target/play
chmod 750 target/play
ln -s "$PWD/outside" target/absolute
ln -s ../.././nowhere// target/signs/dangling
ln -s "$(printf 'caf\351')" target/odd

cp target/films/voyage.mp4 ship/old/trailer.mp4
cp target/play ship/play
mkfifo ship/control
ln -s ../outside ship/signs  # The target has a folder here, whose files mustn't go through the link.

expect_exit 0 inventory --tree ship --ship Aurora --out aurora.inv
expect_exit 0 build target aurora.inv --out update
[ "$(ls update/contents | wc -l)" = 2 ]
(cd update/contents && for name in *; do echo "$name  $name"; done | sha256sum --check --quiet)

# One byte of the film rots, and its size and time stay as they were.
cp -p ship/old/trailer.mp4 sound
python3 -c "
with open('ship/old/trailer.mp4', 'r+b') as film:
    byte = film.read(1)[0]
    film.seek(0)
    film.write(bytes([byte ^ 1]))"
touch -r sound ship/old/trailer.mp4
cp -a ship before
expect_exit 3 apply update --tree ship --work work
expect_same ship before
[ "$(wc -c < work/request.json)" -lt 128 ]

expect_exit 0 supply target work/request.json --out parcel
expect_exit 0 apply update --tree ship/ --work work/ --also parcel
expect_same ship target
expect_same work/previous before
[ -z "$(ls outside)" ]
expect_exit 0 apply update --tree ship --work work
grep -q 'already up to date' out

# A tree can't be swapped from inside it, and that's said before any work is done.
(cd ship/films && "$PROGRAM" check ../../update --tree ../../ship --work ../../work 2>&1) > out || true
grep -q 'from outside the tree' out

(cd work/previous && "$PROGRAM" check ../../update --tree ../../ship --work ../../work 2>&1) > out || true
grep -q 'from outside the tree' out

here=$PWD
mkdir gone
(cd gone && rmdir ../gone && "$PROGRAM" check "$here/update" --tree "$here/ship" --work "$here/work")

# An inventory on standard output would have the summary mixed into it.
if "$PROGRAM" inventory --tree ship --ship Aurora --out /dev/stdout 2> err | grep -q ''; then
  echo "an inventory was printed"
  exit 1
fi

# A name can't drive the terminal.
mkdir bare
rm update/contents/*
expect_exit 3 check update --tree bare --work bare-work
if grep -q "$(printf '\033')" out; then echo "a control character was printed"; exit 1; fi

mkfifo target/pipe
expect_exit 1 build target aurora.inv --out refused
grep -q "isn't a file, a folder or a link" err
