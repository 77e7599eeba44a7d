# Reviews

## 2027-01-09, at e88d70d
Two bugs, neither of which puts a wrong label on a roll.

### What I tried
- About 6,500 random jobs with reprints, read back by a decoder and model of my own. They had 1 to
  255 lanes, leaders, rolls of one label, all four separators and odd names. All were right.
- Order files with stray quotes, other line endings and encodings, a second header and odd numbers.
  The edges of `--leader` and `--roll`.
- Print files and roll lists that were cut short, swapped, doubled, edited or reached by a link.
- Folders named through links, `..` and `.`, and reprints inside their job. 60 pairs of `write`s at
  once, 100 killed `write`s, a report that can't be printed, and a folder replaced while in use.
- Up to 1,000,000 orders, 20,000 packing lines and 20,000 damaged rolls.
- Not tried: other users, mount points, a full disk and a real spreadsheet.

### Bug 1: a reprint that fails can delete another run's finished reprint
This is rare. One reprint's report has to be held up, as by a pager, while its folder is moved away
and the name is used again. Here `sleep` stands for a pager that's closed later.

    printf '%s\n' order,line,supermarket,product,currency,price,stickers,spares \
      A1,north,Spar,Roses,EUR,4.99,200000,0 > o.csv
    P="--lanes 250 --capacity 10"
    stickers write o.csv job $P
    stickers reprint o.csv job torn $P $(seq -f --roll=north:%g 20000) | sleep 30 &
    until [ -d torn ]; do sleep 1; done; sleep 8; mv torn sent
    stickers reprint o.csv job torn $P --roll north:7+3
    wait; ls

**Right:** `torn` still holds the second reprint, which passed its check and exited with 0.
README.md said that "only a reprint that the same run has saved is ever withdrawn". And since the
first one stays whole in `sent`, its message mustn't say that nothing was kept.

**Seen:** `torn` is gone, and `sent` is whole. The first run says "nothing was kept: can't print the
report: standard output: it's closed". The same happens with example/orders.csv, `north:3` and then
`west:1`, if the first run's pipe is full already. Running the second reprint again restores it.

### Bug 2: a name that a spreadsheet reads as a date gets no `'`
    order,line,supermarket,product,currency,price,stickers,spares
    MAR12,north,Spar,Roses,EUR,4.99,10,0
    SEP-2,south,Spar,Roses,EUR,4.99,10,0
    1-2,west,Spar,Roses,EUR,4.99,10,0

Run `write` on this with `--lanes 3 --capacity 100`.

**Right:** rolls.csv has `'MAR12` and `'SEP-2`. NOTES.md says that "a name that a spreadsheet would
run or change" gets a `'`, and `stet doc csv.Writer.for_people` says that MAR12 is read as a date.

**Seen:** `1-2` gets its `'`, but `MAR12` and `SEP-2` don't, and nor does `MAR12` in reprint.csv.
Neither do the Dutch `mrt-1` and `WAAR`. So the list would show a date in place of the order. With
`MAR12` changed by hand to `Mar-12`, as a spreadsheet might save it, `check` fails the job.

### For the owner to decide
The first two are gaps that README.md names. Each of these exits with 0 and gives no warning.
- **Should an unquoted comma in a number be caught?** Under a header that ends in `spares,note`, the
  row `A1,north,Spar,Roses,EUR,4,50,1200,12` prints 1,250 stickers at EUR 4.00, in place of 1,212 at
  4.50. It happens to counts too, which README.md doesn't say: `…,4.50,1,200,12` prints 201.
- **Should an order file have to end with a line break?** One that's cut from `…,1200,12` to
  `…,1200,1` prints 1,201 stickers, and none for later rows. That rule would catch this cut, though
  not one at a row's end, and would refuse some good files.
- **Should more names look the same?** `d'r` and `d’r` become two packing lines, as do `lijn` and
  `lĳn`. Order `AH-1` is printed twice if one copy has a non-breaking hyphen. NOTES.md allows this.
- **Should an option that's given twice be refused?** `--leader 3 --leader 5` is taken as 5.

README.md's "up to 6 seconds and 650 MB" for 100,000 orders on 255 lanes isn't an upper bound. With
20 lines, random counts up to 3,000 and the largest capacity, `write` took 17 seconds and 840 MB.
The orders of test/large.sh took 7 seconds and 360 MB on the same machine.
