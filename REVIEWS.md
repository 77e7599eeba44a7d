# Reviews
Bugs 1 to 4 below have since been fixed, and the owner has settled the questions (see NOTES.md).

## 2027-01-09, at e88d70d
Two bugs, neither of which puts a wrong label on a roll.

### What I tried
- About 6,500 random jobs with reprints, read back by a decoder and model of my own. They had 1 to
  255 lanes, leaders, rolls of one label, all four separators and odd names. All were right.
- Order files with stray quotes, other line endings and encodings, a second header and odd numbers.
  The edges of `--leader` and `--roll`.
- Print files and roll lists that were cut short, swapped, doubled, edited or reached by a link.
- Folders named through links, `..` and `.`, and reprints inside their job. 60 pairs of `write`s at
  once, 100 killed `write`s, a report that can't be printed, and a folder replaced while in use.
- Up to 1,000,000 orders, 20,000 packing lines and 20,000 damaged rolls.
- Not tried: other users, mount points, a full disk and a real spreadsheet.

### Bug 1: a reprint that fails can delete another run's finished reprint
This is rare. One reprint's report has to be held up, as by a pager, while its folder is moved away
and the name is used again. Here `sleep` stands for a pager that's closed later.

    printf '%s\n' order,line,supermarket,product,currency,price,stickers,spares \
      A1,north,Spar,Roses,EUR,4.99,200000,0 > o.csv
    P="--lanes 250 --capacity 10"
    stickers write o.csv job $P
    stickers reprint o.csv job torn $P $(seq -f --roll=north:%g 20000) | sleep 30 &
    until [ -d torn ]; do sleep 1; done; sleep 8; mv torn sent
    stickers reprint o.csv job torn $P --roll north:7+3
    wait; ls

**Right:** `torn` still holds the second reprint, which passed its check and exited with 0.
README.md said that "only a reprint that the same run has saved is ever withdrawn". And since the
first one stays whole in `sent`, its message mustn't say that nothing was kept.

**Seen:** `torn` is gone, and `sent` is whole. The first run says "nothing was kept: can't print the
report: standard output: it's closed". The same happens with example/orders.csv, `north:3` and then
`west:1`, if the first run's pipe is full already. Running the second reprint again restores it.

### Bug 2: a name that a spreadsheet reads as a date gets no `'`
    order,line,supermarket,product,currency,price,stickers,spares
    MAR12,north,Spar,Roses,EUR,4.99,10,0
    SEP-2,south,Spar,Roses,EUR,4.99,10,0
    1-2,west,Spar,Roses,EUR,4.99,10,0

Run `write` on this with `--lanes 3 --capacity 100`.

**Right:** rolls.csv has `'MAR12` and `'SEP-2`. NOTES.md says that "a name that a spreadsheet would
run or change" gets a `'`, and `stet doc csv.Writer.for_people` says that MAR12 is read as a date.

**Seen:** `1-2` gets its `'`, but `MAR12` and `SEP-2` don't, and nor does `MAR12` in reprint.csv.
Neither do the Dutch `mrt-1` and `WAAR`. So the list would show a date in place of the order. With
`MAR12` changed by hand to `Mar-12`, as a spreadsheet might save it, `check` fails the job.

### For the owner to decide
The first two are gaps that README.md names. Each of these exits with 0 and gives no warning.
- **Should an unquoted comma in a number be caught?** Under a header that ends in `spares,note`, the
  row `A1,north,Spar,Roses,EUR,4,50,1200,12` prints 1,250 stickers at EUR 4.00, in place of 1,212 at
  4.50. It happens to counts too, which README.md doesn't say: `…,4.50,1,200,12` prints 201.
- **Should an order file have to end with a line break?** One that's cut from `…,1200,12` to
  `…,1200,1` prints 1,201 stickers, and none for later rows. That rule would catch this cut, though
  not one at a row's end, and would refuse some good files.
- **Should more names look the same?** `d'r` and `d’r` become two packing lines, as do `lijn` and
  `lĳn`. Order `AH-1` is printed twice if one copy has a non-breaking hyphen. NOTES.md allows this.
- **Should an option that's given twice be refused?** `--leader 3 --leader 5` is taken as 5.

README.md's "up to 6 seconds and 650 MB" for 100,000 orders on 255 lanes isn't an upper bound. With
20 lines, random counts up to 3,000 and the largest capacity, `write` took 17 seconds and 840 MB.
The orders of test/large.sh took 7 seconds and 360 MB on the same machine.

## 2027-01-09, at 38dde6d
The code is as it was for the review above, so bugs 1 and 2 are still open. There are two more. Both
need a fault in the machine, which I had to cause, and neither ends with exit 0.

### What I tried
- About 1,300 runs of `write` and `reprint` in which strace made a disk call fail, as on a full or
  broken disk. Also damaged writes, and disks without attributes, modes, syncing or swaps.
- A decoder that's missing or killed, Ctrl-C and other signals, a 12-second pause, closed output,
  odd umasks, and low limits on open files and file sizes.
- Over 750,000 names made of quotes, separators, signs and digits, through both forms of both lists.
  All came back as typed. Every character of Unicode 14 matched its other cases in `--roll`, unless
  a Greek iota subscript had a further accent after it.
- 600 random jobs and their reprints, against the program from before `--leader`. Without a leader
  the bytes and reports were the same. With one, rolls were cut as if they were that much shorter.
  Each job took the fewest print files.
- About 4,100 print files with one byte changed and the checksum mended. `check` failed them all.
- Roll lists with added columns and rows, odd folder names, and orders from a pipe.
- 600,000 orders in one print file of 1 GB (57 seconds), and 20,000 lines on one lane (26 seconds).
- Not tried: other users, mount points, a disk that's really full, and a real spreadsheet.

### Bug 3: a job that fails `write`'s second check stays in the press's folder
Here strace stands for a disk that damages one byte of the second print file.

    strace -o /dev/null -e inject=pwrite64:poke_enter=@arg2=58:when=2 \
      stickers write example/orders.csv job --lanes 4 --capacity 1000
    ls job

**Right:** no job is left. NOTES.md's rule 7 says that the press never gets "a job that failed its
check", and it gives `write` no exception. A `reprint` with the same fault keeps nothing.

**Seen:** "don't print job: run-002.lrn: it isn't a print file", and exit 1. But `job` still has its
roll list, a good run-001.lrn and the damaged run-002.lrn, so the press can print half a job.
Running `write` again is refused, with "it already exists". The job also stays, with exit 2 and
"can't check", if a saved file can't be read back.

### Bug 4: if the decoder's process dies, the program panics, and a failed reprint stays
Here `kill` stands for a system that's out of memory. It has to come in the middle of a call, since
between calls the decoder is just started again. This did it five times out of five.

    awk 'BEGIN { print "order,line,supermarket,product,currency,price,stickers,spares"
      for (i = 0; i < 20000; i++) print i ",north,Spar,Roses,EUR," i % 7 "," 1 + i*i % 2999 ",0"
    }' > o.csv
    P="--lanes 255 --capacity 1000000"
    stickers write o.csv job $P
    stickers reprint o.csv job torn $P $(seq -f --roll=north:%g 255) & run=$!
    until [ -d torn ]; do :; done; decoder=$(pgrep -P $(pgrep -P $run))
    until grep -qs 'State:.R' /proc/$decoder/task/*/status; do :; done
    sleep 0.03; kill -KILL $decoder
    wait $run; echo $?; ls torn

**Right:** `torn` is gone, or the message says that it stays, as rule 13 and TICKET.md ask. And a
`write` that saved nothing doesn't exit with 101, which README.md gives as the code for a job that
was saved but whose report was lost.

**Seen:** a panic with a stack trace, and exit 101. `torn` stays whole, without its second check,
and nothing says so. It did pass `check-reprint` afterward. A `write` whose decoder is killed in its
first check also exits with 101, with no job saved. So does any `write` of example/orders.csv after
`ulimit -f 100`, which needs no timing.

### For the owner to decide
- **May a failed reprint also stay on a full disk?** If the report goes to a full disk, and no new
  folder can be made beside the reprint, it stays whole: "it couldn't be removed: the disk is full".
  The message is honest, but this isn't among the rare cases that NOTES.md lists.
- **Should `check` ignore a file named `._run-001.lrn`?** A Mac can leave one when it copies a job
  to a USB stick. A right job then fails with "don't print". NOTES.md allows this.
