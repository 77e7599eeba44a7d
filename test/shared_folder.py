#!/usr/bin/env python3
# Runs the built program, $PROGRAM, on shared folders of a real Linux disk. The simulated one has no
# access lists, and doesn't pass set-group-ID on to new folders.
import errno
import os
import struct
import subprocess

ACCESS, DEFAULT = "system.posix_acl_access", "system.posix_acl_default"
press_group = 50 if os.geteuid() == 0 else max(os.getgroups() + [os.getegid()])


# In Linux's format: the owner, the folder's group, one more group, the mask, and everyone else.
def list_that_admits(group):
    anyone = 0xFFFFFFFF
    entries = [(1, 7, anyone), (4, 5, anyone), (8, 7, group), (16, 7, anyone), (32, 0, anyone)]
    return struct.pack("<I", 2) + b"".join(struct.pack("<HHI", *entry) for entry in entries)


def access_to(path):
    stat = os.stat(path)
    attributes = {name: os.getxattr(path, name) for name in os.listxattr(path)}
    return stat.st_uid, stat.st_gid, stat.st_mode, attributes


def write(folder):
    arguments = ["write", "orders.csv", folder, "--lanes", "2", "--capacity", "9"]
    return subprocess.run([os.environ["PROGRAM"], *arguments], capture_output=True, text=True)


def make_shared(folder):
    os.mkdir(folder)
    os.chown(folder, -1, press_group)
    os.chmod(folder, 0o2775)


def expect_kept(folder):
    before = access_to(folder)
    run = write(folder)
    assert run.returncode == 0, run.stderr
    assert access_to(folder) == before, (before, access_to(folder))


with open("orders.csv", "w") as orders:
    orders.write("order,line,supermarket,product,currency,price,stickers,spares\n")
    orders.write("A1,north,Spar,Roses,EUR,4.99,10,2\n")

make_shared("shared")
expect_kept("shared")
assert os.stat("shared/run-001.lrn").st_gid == press_group

make_shared("torn")
before = access_to("torn")
arguments = "reprint orders.csv shared torn --lanes 2 --capacity 9 --roll north:1+2".split()
subprocess.run([os.environ["PROGRAM"], *arguments], capture_output=True, check=True)
assert access_to("torn") == before
assert os.stat("torn/reprint-001.lrn").st_gid == press_group

# A link can't be replaced, and following the advice gives the press its files.
make_shared("linked")
os.symlink("linked", "link")
run = write("link")
assert run.returncode == 2 and "name a new folder inside it" in run.stderr, run.stderr
assert write("link/monday").returncode == 0
assert os.stat("linked/monday/run-001.lrn").st_gid == press_group

make_shared("listed")
try:
    os.setxattr("listed", ACCESS, list_that_admits(51))
except OSError as error:
    if error.errno != errno.ENOTSUP:
        raise
    print("This disk has no access lists, so they weren't tried.")
    raise SystemExit

os.setxattr("listed", DEFAULT, list_that_admits(52))
expect_kept("listed")
assert ACCESS in os.listxattr("listed/run-001.lrn")

# A folder doesn't get back the lists that it once inherited.
os.mkdir("parent")
os.setxattr("parent", DEFAULT, list_that_admits(51))
make_shared("parent/closed")
os.removexattr("parent/closed", ACCESS)
os.removexattr("parent/closed", DEFAULT)
expect_kept("parent/closed")
assert ACCESS not in os.listxattr("parent/closed/run-001.lrn")
