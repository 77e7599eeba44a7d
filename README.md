# Bouquet Sticker Lane Writer

`stickers` turns supermarket orders into print files for a press that prints several stickers
abreast. Once the sheet is slit, each roll belongs to one packing line and unwinds in that line's
order, with a divider wherever the price changes. It replaces the old C writer in legacy/, and
checks its own work by unwinding what the old C decoder reads from the files.

## Running it
Build it with `stet build -o tmp/stickers`, which needs a C compiler. Keep the folder
stickers.foreign beside the program.

    $ tmp/stickers write example/orders.csv tmp/job --lanes 4 --capacity 1000
    line north: 3,030 stickers and 1 divider on 5 rolls
    line south: 1,365 stickers and 1 divider on 2 rolls
    line west: 606 stickers and 0 dividers on 1 roll
    2 print files: every roll unwinds in packing order

`--capacity` is the most labels that fit on a roll. The folder has to be new or empty, inside one
that exists. An empty one keeps its group and permissions. Where that can't be done while the job
appears all at once, as when the folder is another user's, `write` refuses and leaves it as it was.
Name a new folder inside it then.

To check a job again later, as after copying it to the press or changing an order:

    $ tmp/stickers check example/orders.csv tmp/job --lanes 4 --capacity 1000

The exit code is 0 if the job is right, 1 if it fails the check, and 2 for bad input or a file that
can't be read or written. If the report can't be printed, it's 101, or 141 for a closed pipe, and
`write` has saved its job by then.

If the decoder dies or can't start, every command exits with 2 and says that the check couldn't be
made. The exception is a decoder that can't even be launched, as when stickers.foreign is missing.
That's also exit 2, but comes before the program has begun, so the message is the runtime's: "the
foreign module src/old_module can't start".

**A leader** is a stretch of blanks that comes off a roll first, so that threading the labeler
spoils no stickers. With `--leader N`, every roll begins with exactly N blanks. Without it, N is 0.

    $ tmp/stickers write example/orders.csv tmp/led --lanes 4 --capacity 1000 --leader 10

The leader counts toward the capacity, so these rolls hold up to 990 stickers and dividers, and
`write` refuses a leader that leaves no room for them. Give the same `--leader` to all four
commands, since a roll that begins with more or fewer blanks fails the check. If you leave it out,
the check says that "there's a blank before the roll's last label".

**The orders** are a UTF-8 CSV file, with commas or semicolons. Each line packs its orders from the
top down. These columns are required, and others are ignored. A price may be `4.99` or `4,99`.

    order,line,supermarket,product,currency,price,stickers,spares
    AH-101,north,Albert Heijn,Roses,EUR,4.99,1200,12

An order may appear only once, and a packing line has to be typed the same way each time. A file
with both `north` and `North` is refused.

Two mistakes can't be told from a good order file, so no command notices them:
- A file that's cut off at a row's end, or inside its last number, loses what came after.
- In a file with commas, an unquoted `4,50` in a row that also omits its last, ignored cell is read
  as two cells, and shifts those after it. Write `4.50` or `"4,50"` there. The same goes for a
  count: `1,200,12` gives 1 sticker and 200 spares, so write `1200`.

**The job** has a print file for each run of the press, from run-001.lrn on, in the format that
legacy/lanerun.h describes. Its roll list, rolls.csv, says where each lane's roll goes. A line uses
its rolls by their numbers, `stickers` includes the spares, and `blanks` includes the leader.

    file,lane,line,roll,of,stickers,dividers,blanks,first_order,last_order
    run-001.lrn,3,north,3,5,682,1,0,AH-102,ED-731

If the order file has semicolons, so does the roll list, which then begins with a byte-order mark
for Excel. `check` reads either form, with or without the mark, whatever the order file has.

So that a spreadsheet won't show it as a date, a line or order gets a `'` before it if it has a
digit, and its only letters are one unbroken word that names a month, in any case. That's an English
or Dutch month in full, its first three letters, `mrt` or `sept`. So `MAR12` and `12 mei` get one,
and `AH-101`, `MARKT12` and `mei` don't. A reprint's list does the same, and both checks accept such
a name marked or unmarked. A spreadsheet may still change other names, such as `WAAR`, `3 PM` or a
month in another language, and a list that it has saved with such a change fails the check.

`write` refuses a job that needs more than 20,000 rolls, which catches a badly mistyped count. For
that, each line's stickers, spares and dividers are divided by the capacity less the leader, and
rounded up. A job may get a few more rolls than it needs, in lanes that would be blank. `check` has
no such limit.

The format allows 255 lanes, and 4,294,967,295 labels on a roll. A job is held in memory. These are
examples from one machine, and not limits: 100,000 orders took under a second and 140 MB on 8 lanes,
and 4 seconds and 500 MB on 255. With more varied counts, they took 10 seconds and 1.1 GB there.
Planning takes time for each packing line in each print file, which shows from about 10,000 lines.

## Reprinting a damaged roll
Give `--roll LINE:NUMBER` for each damaged roll, with its number from the job's roll list. If labels
had already been taken off it, add `+USED`, counting dividers too. The job has to pass `check`
first, and is left as it is. The new folder follows the same rules as `write`'s.

    $ tmp/stickers reprint example/orders.csv tmp/job tmp/torn --lanes 4 --capacity 1000 \
        --roll north:3+149 --roll west:1+600
    line north, roll 3: 533 stickers and 1 divider on 3 rolls
    line west, roll 1: 6 stickers and 0 dividers on 1 roll
    1 print file: every roll unwinds in packing order

The print files begin with reprint-001.lrn, and the list is reprint.csv. In place of the roll that
`replaces` names, the line uses its replacements by their numbers, and then goes on with the job.

    file,lane,line,replaces,roll,of,stickers,dividers,blanks,first_order,last_order
    reprint-001.lrn,1,north,3,1,3,177,1,0,ED-731,ED-731

**With a leader,** USED counts only the stickers and dividers that were taken off, never the leader.
So if a roll with `--leader 10` tears after 159 labels in all, give `+149`, and if it tears within
its leader, give no USED. One `--leader` serves both the job and the reprint, and each replacement
gets a whole leader.

**If a replacement tears,** name the original roll again, with a larger USED and another folder. Add
every sticker and divider that was taken off its replacements, and throw away what's left of them.
So if the line used the 178 labels of the first replacement above and 20 of the second, give
`--roll north:3+347`.

`check-reprint` takes the same arguments, and checks a reprint again without writing anything. Both
commands have the exit codes above, with 2 for a `--roll` that's malformed, isn't in the job, is
named twice or has nothing left. They also exit with 2 if the report can't be printed. A `reprint`
then keeps nothing.

Each damaged roll takes as long to plan as a packing line. For example, reprinting every roll of the
4-second job above took 7 seconds, and 20,000 rolls on one lane took 2.

## When a run fails after saving
If a saved job or reprint fails its check or can't be checked, or the disk fails in the save's last
step, it's removed all at once, and the message says that nothing was kept. A folder that was there
before is left empty, with its access unchanged. If someone has taken some of the files out, the run
removes the rest, and says so.

In these cases the files stay, and the message says not to print them. Remove them by hand.
- The disk is full or failing, or the folder is shared with a group that a new folder there wouldn't
  get, so the files can't go all at once.
- The folder was moved or replaced, even by a copy, or someone has added, written to, renamed or
  changed the permissions of a file in it. A run knows its own files by their inodes and times of
  last change.
- The folder is new and has a name of over 238 bytes, where the run can't tell its own files.

One change can't be noticed. A file that's put into the run's folder, or over one of its files,
between its last look and the removal goes with the rest. A run that's killed removes nothing, or
may leave an empty folder, so `check` whatever it has left.

## How sure it is
src/rules.stet says what makes a job right, one label at a time:
- The rolls that the roll list sends to a line, taken by their numbers and unwound last label first,
  give exactly its orders' stickers and spares, in its packing order. There's one divider between
  different prices, and none elsewhere. Blanks are only in the leader and at the core.
- Each listed roll begins with exactly the leader's blanks. So a line that throws away that many
  labels from every roll loses no sticker or divider, and meets no blank before a roll's core.
- So each sticker that's printed is on a roll that goes to a line that ordered it.
- Every sheet has the press's lanes, and no roll is over capacity, counting its leader.
- Each lane that isn't all blanks is in the roll list once, and every column there is true.

**Proved, of a job:**
- Every job that's made is right for its orders and press (src/job.stet).
- The check passes only a job that's right, and counts each line's stickers and dividers correctly
  (src/unwind.stet).
- Only `write` saves a job, to the folder that it names. The job has first passed the check, against
  the order file, `--lanes`, `--capacity` and `--leader` that were given (src/main.stet).
- Apart from `--help`, `write` and `check` exit with 0 only if the job that they loaded from the
  folder has passed that check (src/main.stet). Every `.lrn` file there is loaded, each under its
  own name (src/job_folder.stet).
- No job is begun that needs more than 20,000 rolls, or whose leader leaves no room for its
  stickers, and those limits refuse no other job (src/main.stet).

**Proved, of an order file that's accepted** (src/orders.stet):
- Each row below the header that isn't blank has a cell for each heading, and gives one order, in
  its place. Each field comes from the cell under its heading, and counts and prices are the numbers
  written there. Rows and cells are as the csv library defines them, so this doesn't rule out the
  two mistakes under "The orders".
- No two orders look the same, and packing lines that look the same are typed the same.

**Proved, of a reprint:**
- What's left of a damaged roll is its stickers and dividers after the first USED, in the file and
  lane that the job's list gives for it. That's found for each named roll and no other
  (src/damage.stet).
- In every reprint that's made, and every one that passes its check, each damaged roll's
  replacements give exactly what was left of it, and there are no other rolls. Each begins with
  exactly the leader, the sheets fit the press, and the list is true (src/job.stet,
  src/unwind.stet).
- A line that swaps in those replacements packs just what was ordered, in order (src/rules.stet).
  This assumes that what's left is read from the same sheets that passed the job's check. The
  program gets them by decoding the same bytes a second time.
- Only `reprint` saves a reprint, to the folder that it names, after the job has passed its check
  and the reprint its own. Apart from `--help`, both reprint commands exit with 0 only if those
  checks passed on what they loaded (src/main.stet).

**Proved, of both** (src/main.stet): a run whose check fails after it has saved tries to undo that
save, and no run tries to undo any other. The removal itself, and telling the run's own files from
others in that folder, are only tested.

The proofs know the sheets and the roll list as they are in memory. Turning those into files, and
reading them back, is checked and tested as below. It also isn't proved that the program never
panics, or always ends.

**Checked on every run:** that the job or reprint is still right once it has been encoded, read by
the old decoder, and saved and loaded again. `write` and `check` read the orders by the same code,
so this can't notice a mistake in reading the order file. The same goes for what's left of a damaged
roll. Before an empty folder is replaced, the program also checks that the new one has its owner,
group, mode and access lists.

**Only tested:**
- Finding the separator, giving the roll list the form that suits it, and that a valid order file
  is accepted. The tests write files of many orders, in many styles, without the csv library.
- That a file is refused if two stray quotes have turned some of its orders into one cell.
- Which names look the same, such as `north` and `North`. That also decides which line a `--roll`
  names.
- That the check accepts every right job whose rolls are numbered in the order of printing. It's
  compared with a plain model (src/model.tests) on generated jobs and edits, and so are the files
  that the whole command saves.
- Encoding and decoding print files and the roll list, the C module (which runs in a sandbox), and
  that the new writer's bytes equal the old one's.
- Which names get a `'` in the lists, and that they read back as typed.
- Saving the files, which names count as `.lrn`, that they're loaded in the order of printing, and
  that a crash or a second run never leaves half a job in the folder.
- That an empty folder's permissions can be copied, and that a refused `write` leaves nothing. Other
  users and mount points are only tried on a simulated disk, and access lists only on Linux.
- Reading LINE, NUMBER and USED from `--roll`, its refusals, and the order of the damaged rolls.
- That `line` and `replaces` in reprint.csv name the right damaged roll. The saved replacements are
  swapped into generated jobs, and compared with the plain model.
- That a reprint leaves the job's files alone.
- That a run which fails leaves nothing or says so, whichever disk call fails or file is damaged.
- What happens when the decoder dies, in any of its calls, or can't start.
- That a failing run removes nothing once its folder has been moved, replaced or changed.
- Reading N from `--leader`, and that a leader of 0 changes no file or report.
- The printed report, and that a job takes the fewest print files. The number of blanks is kept
  low, but isn't always the least possible.
