#!/bin/sh
# Stops `apply` while it copies a large piece, overwrites a live file with other bytes of the same
# size, and puts its time back. "a" has been linked by then, and "z" hasn't yet. Then it writes
# through a memory map, which moves no time at all.
set -e

mkdir target
echo sound > target/a
echo sound > target/z
cp -a target before
truncate -s 200M target/film
"$PROGRAM" inventory --tree before --ship Aurora --out aurora.inv
"$PROGRAM" build target aurora.inv --out update

python3 - <<'PYTHON'
import mmap, os, shutil, signal, subprocess, time

def is_copying():
    try:
        return os.path.getsize("work/new/film") < os.path.getsize("target/film")
    except FileNotFoundError:
        return False

def stopped_while_copying(prepare=lambda: None):
    for _ in range(10):  # On a busy machine, the copy may be over before it's noticed.
        for folder in ("ship", "work"):
            shutil.rmtree(folder, ignore_errors=True)
        shutil.copytree("before", "ship")
        prepare()
        command = [os.environ["PROGRAM"], *"apply update --tree ship --work work".split()]
        run = subprocess.Popen(command, stdout=subprocess.DEVNULL, stderr=subprocess.PIPE)
        while run.poll() is None and not is_copying():
            time.sleep(0.001)
        run.send_signal(signal.SIGSTOP)
        time.sleep(0.05)
        if is_copying():
            return run
        run.send_signal(signal.SIGCONT)
        run.communicate()
    raise SystemExit("apply was never caught copying")

for path in ("ship/a", "ship/z"):
    run = stopped_while_copying()
    try:
        was = os.stat(path)
        with open(path, "r+") as file:
            file.write("wrong")
        os.utime(path, ns=(was.st_atime_ns, was.st_mtime_ns))
    finally:
        run.send_signal(signal.SIGCONT)

    _, message = run.communicate()
    assert run.returncode == 1 and b"a file changed" in message, (path, run.returncode, message)
    assert sorted(os.listdir("ship")) == ["a", "z"]

def map_file():
    global mapped
    with open("ship/a", "r+b") as file:
        mapped = mmap.mmap(file.fileno(), 0)
    mapped[:5] = b"sound"  # Only the first write to a page moves the file's times.

run = stopped_while_copying(map_file)
mapped[:5] = b"wrong"
run.send_signal(signal.SIGCONT)
_, message = run.communicate()
assert run.returncode == 0, message
assert open("ship/a").read() == "sound\n"
PYTHON

rm -rf target update
