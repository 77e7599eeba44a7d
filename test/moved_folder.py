#!/usr/bin/env python3
# Runs the built program, $PROGRAM, on a real disk, which may reuse a removed file's inode.
# A reprint's report is held up while its folder is replaced, and is then lost.
import os
import pathlib
import socket
import subprocess

PRESS = ["--lanes", "250", "--capacity", "10"]
ONE_ROLL = ["--roll=north:7+3"]
ALL_ROLLS = [f"--roll=north:{number}" for number in range(1, 1001)]


def reprint(rolls):
    return [os.environ["PROGRAM"], "reprint", "orders.csv", "job", "torn", *PRESS, *rolls]


def files_in(folder):
    return {path.name: path.read_bytes() for path in pathlib.Path(folder).iterdir()}


def expect_nothing_removed(move, rolls):
    subprocess.run("rm -rf torn sent", shell=True, check=True)
    pager, output = socket.socketpair()
    with output:
        output.setsockopt(socket.SOL_SOCKET, socket.SO_SNDBUF, 4096)
        first = subprocess.Popen(reprint(ALL_ROLLS), stdout=output, stderr=subprocess.PIPE)

    pager.recv(1)  # The rest of the report is more than the socket holds.
    saved = files_in("torn")
    subprocess.run(move, shell=True, check=True)
    if rolls:
        subprocess.run(reprint(rolls), stdout=subprocess.DEVNULL, check=True)

    newcomer = files_in("torn")
    pager.close()
    message = first.stderr.read().decode()
    assert first.wait() == 2, message
    assert files_in("torn") == newcomer and files_in("sent") == saved, move
    assert "this run's files weren't removed" in message, message


with open("orders.csv", "w") as orders:
    orders.write("order,line,supermarket,product,currency,price,stickers,spares\n")
    orders.write("A1,north,Spar,Roses,EUR,4.99,10000,0\n")

subprocess.run([os.environ["PROGRAM"], "write", "orders.csv", "job", *PRESS], check=True)
expect_nothing_removed("mv torn sent", ONE_ROLL)
expect_nothing_removed("mv torn sent", ALL_ROLLS)
expect_nothing_removed("cp -a torn sent && rm -r torn && cp -a sent torn", [])
expect_nothing_removed("cp -a torn sent && rm torn/* && cp -a sent/* torn", [])
