#!/usr/bin/env python3
# Runs the built program, $PROGRAM, with nobody reading its report. Only a real pipe has SIGPIPE.
import os
import pathlib
import signal
import subprocess

ORDERS = "order,line,supermarket,product,currency,price,stickers,spares\n"
ORDERS += "A1,north,Spar,Roses,EUR,4.99,10,2\n"
WITHDRAWN = "stickers: nothing was kept: can't print the report: standard output: it's closed\n"


def ending(command, on_sigpipe):
    reader, writer = os.pipe()
    os.close(reader)
    run = subprocess.run(
        [os.environ["PROGRAM"], *command.split(), "--lanes", "2", "--capacity", "9"],
        stdout=writer,
        stderr=subprocess.PIPE,
        text=True,
        preexec_fn=lambda: signal.signal(signal.SIGPIPE, on_sigpipe),
        timeout=60,
    )
    os.close(writer)
    return run.returncode, run.stderr


pathlib.Path("orders.csv").write_text(ORDERS)

# A shell shows both of these as 141.
for job, on_sigpipe, code in ("one", signal.SIG_DFL, -signal.SIGPIPE), ("two", signal.SIG_IGN, 141):
    for command in "write", "check":
        outcome = ending(f"{command} orders.csv {job}", on_sigpipe)
        assert outcome == (code, ""), outcome

    outcome = ending(f"reprint orders.csv {job} torn --roll north:1", on_sigpipe)
    assert outcome == (2, WITHDRAWN), outcome
    assert not os.path.exists("torn")
