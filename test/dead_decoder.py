#!/usr/bin/env python3
# Runs the built program, $PROGRAM, with a real decoder that dies or can't start. Only this shows
# what the runtime prints by itself.
import os
import pathlib
import resource
import shutil
import subprocess

PROGRAM = os.environ["PROGRAM"]
ORDERS = "order,line,supermarket,product,currency,price,stickers,spares\n"
ORDERS += "A1,north,Spar,Roses,EUR,4.99,10,2\n"
UNCHECKED = "stickers: the check couldn't be made: the decoder died or couldn't start\n"


def start(command, program=PROGRAM, **options):
    arguments = [program, *command.split(), "--lanes", "2", "--capacity", "9"]
    options = {"stdout": subprocess.PIPE, "stderr": subprocess.PIPE, "text": True, **options}
    return subprocess.Popen(arguments, **options)


def ending(run):
    output, errors = run.communicate(timeout=60)
    return run.returncode, output, errors


def limit_file_size():
    resource.setrlimit(resource.RLIMIT_FSIZE, (51200, 51200))


pathlib.Path("orders.csv").write_text(ORDERS)
os.mkdir("alone")
shutil.copy(PROGRAM, "alone/stickers")
assert ending(start("write orders.csv job"))[0] == 0
assert ending(start("reprint orders.csv job torn --roll north:1"))[0] == 0
before = sorted(os.listdir())

for command in [
    "write orders.csv new",
    "check orders.csv job",
    "reprint orders.csv job new --roll north:1",
    "check-reprint orders.csv job torn --roll north:1",
]:
    # Killing the decoder would need timing, since it's just started again between calls. With this
    # little memory, it dies when it's first called.
    for fault in {"preexec_fn": limit_file_size}, {"env": {**os.environ, "STET_FOREIGN_MB": "8"}}:
        outcome = ending(start(command, **fault))
        assert outcome == (2, "", UNCHECKED), outcome

    # Without the decoder's folder, the runtime stops the program before it has begun.
    code, output, errors = ending(start(command, "alone/stickers"))
    assert (code, output, errors.count("\n")) == (2, "", 1) and "can't start" in errors, errors
    assert sorted(os.listdir()) == before

# The program itself says what the runtime no longer can.
rows = "".join(f"B{number},north,Spar,Roses,EUR,4.99,0,0\n" for number in range(100000))
pathlib.Path("large.csv").write_text(ORDERS + rows)
outcome = ending(start("write large.csv new", env={**os.environ, "STET_MEMORY": "16M"}))
assert outcome == (102, "", "stickers: there isn't enough memory\n"), outcome
if os.path.exists("/dev/full"):
    with open("/dev/full", "w") as full:
        outcome = ending(start("write orders.csv new", stdout=full))

    assert outcome == (101, None, "stickers: can't print the report: the disk is full\n"), outcome
    assert ending(start("check orders.csv new"))[0] == 0
