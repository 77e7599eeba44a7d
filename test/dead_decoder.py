#!/usr/bin/env python3
# Runs the built program, $PROGRAM, with a real decoder that's killed or can't start. Only this
# shows what the runtime prints by itself.
import os
import pathlib
import resource
import shutil
import signal
import subprocess
import time

PROGRAM = os.environ["PROGRAM"]
ORDERS = "order,line,supermarket,product,currency,price,stickers,spares\n"
ORDERS += "A1,north,Spar,Roses,EUR,4.99,10,2\n"
UNCHECKED = "stickers: the check couldn't be made: the decoder died or couldn't start\n"


def start(command, program=PROGRAM, **options):
    arguments = [program, *command.split(), "--lanes", "2", "--capacity", "9"]
    options = {"stdout": subprocess.PIPE, "stderr": subprocess.PIPE, "text": True, **options}
    return subprocess.Popen(arguments, **options)


def ending(run):
    output, errors = run.communicate(timeout=60)
    return run.returncode, output, errors


def children_of(pid):
    return [int(child) for child in subprocess.check_output(["pgrep", "-P", str(pid)]).split()]


# The decoder is stopped while the program waits for its orders, so it dies during the first call.
def with_killed_decoder(command):
    run = start(command.replace("orders.csv", "orders.pipe"))
    with open("orders.pipe", "w") as pipe:
        [loader] = children_of(run.pid)
        [decoder] = children_of(loader)
        os.kill(decoder, signal.SIGSTOP)
        pipe.write(ORDERS)

    time.sleep(3)
    os.kill(decoder, signal.SIGKILL)
    return ending(run)


def limit_file_size():
    resource.setrlimit(resource.RLIMIT_FSIZE, (51200, 51200))


pathlib.Path("orders.csv").write_text(ORDERS)
os.mkfifo("orders.pipe")
os.mkdir("alone")
shutil.copy(PROGRAM, "alone/stickers")
assert ending(start("write orders.csv job"))[0] == 0
assert ending(start("reprint orders.csv job torn --roll north:1"))[0] == 0
before = sorted(os.listdir())

for command in [
    "write orders.csv new",
    "check orders.csv job",
    "reprint orders.csv job new --roll north:1",
    "check-reprint orders.csv job torn --roll north:1",
]:
    for outcome in ending(start(command, preexec_fn=limit_file_size)), with_killed_decoder(command):
        assert outcome == (2, "", UNCHECKED), outcome

    # Without the decoder's folder, the runtime stops the program before it has begun.
    code, output, errors = ending(start(command, "alone/stickers"))
    assert (code, output, errors.count("\n")) == (2, "", 1) and "can't start" in errors, errors
    assert sorted(os.listdir()) == before
