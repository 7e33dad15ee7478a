#!/bin/sh
# A ship lets its player into the tree by an ACL on the top folder. The simulated disk has no ACLs.
set -e

mkdir ship target
echo welcome > target/sign
"$PROGRAM" inventory --tree ship --ship Aurora --out aurora.inv
"$PROGRAM" build target aurora.inv --out update

python3 - <<'PYTHON'
import os, struct, subprocess

# user::rwx, user:1234:rwx, group::---, mask::rwx, other::---
rights = [(1, 7, -1), (2, 7, 1234), (4, 0, -1), (16, 7, -1), (32, 0, -1)]
acl = struct.pack("<I", 2) + b"".join(struct.pack("<HHi", *entry) for entry in rights)
name = "system.posix_acl_access"
os.setxattr("ship", name, acl)
os.chmod("ship", 0o3770)

command = [os.environ["PROGRAM"], *"apply update --tree ship --work work".split()]
subprocess.run(command, check=True)
assert os.listdir("ship") == ["sign"]
assert os.getxattr("ship", name) == acl
assert os.stat("ship").st_mode & 0o7777 == 0o3770
PYTHON
