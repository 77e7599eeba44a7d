# Bouquet Sticker Lane Writer

`stickers` turns supermarket orders into print files for a press that prints several price stickers
abreast. Once the sheet is slit, each roll belongs to one packing line and unwinds in that line's
order, with a divider wherever the price changes. It replaces the old C writer in legacy/, and
checks its own work by unwinding what the old C decoder reads from the files.

## Writing a job
The orders are a UTF-8 CSV file with commas or semicolons, and each line packs its own from the top
down. The file needs these columns, and others are ignored. This is how example/orders.csv begins:

    order,line,supermarket,product,currency,price,stickers,spares
    AH-101,north,Albert Heijn,Roses,EUR,4.99,1200,12
    TE-550,south,Tesco,Tulips,GBP,3.50,900,10

A price may be `4.99` or `4,99`. An order may appear only once, and a line has to be typed the same
way each time, so a file with both `north` and `North` is refused.

Build the program, which takes a C compiler, and keep the folder stickers.foreign beside it. Then
tell `write` how many lanes the press has, and how many labels fit on a roll:

    $ stet build -o tmp/stickers
    $ tmp/stickers write example/orders.csv tmp/job --lanes 4 --capacity 1000
    line north: 3,030 stickers and 1 divider on 5 rolls
    line south: 1,365 stickers and 1 divider on 2 rolls
    line west: 606 stickers and 0 dividers on 1 roll
    2 print files: every roll unwinds in packing order

The folder has to be new or empty, inside one that exists. It gets a print file for each run of the
press, from run-001.lrn on, in the format of legacy/lanerun.h. It also gets a roll list, rolls.csv,
which says where each lane's roll goes. A line uses its rolls by their numbers. The column
`stickers` includes the spares, and `blanks` includes any leader.

    file,lane,line,roll,of,stickers,dividers,blanks,first_order,last_order
    run-001.lrn,3,north,3,5,682,1,0,AH-102,ED-731

You can check a job again later, as after copying it to the press or changing an order:

    $ tmp/stickers check example/orders.csv tmp/job --lanes 4 --capacity 1000

The exit code is 0 if the job is right, 1 if it fails the check, and 2 for bad input or a file that
can't be read or written.

Add `--leader N` to begin every roll with exactly N blanks, so that threading the labeler spoils no
stickers. The default is 0. A leader counts toward the capacity, and `write` refuses one that leaves
no room for a sticker. Give every command the same `--leader`, or the job fails its check. If you
leave it out, the check says that "there's a blank before the roll's last label".

## Reprinting a damaged roll
Give `--roll LINE:NUMBER` for each damaged roll, and add `+USED` if labels had already been taken
off it. USED counts stickers and dividers, but never the leader. The job has to pass its check, and
is left as it is. The reprint goes to a folder of its own, which has to be new or empty.

    $ tmp/stickers reprint example/orders.csv tmp/job tmp/torn --lanes 4 --capacity 1000 \
        --roll north:3+149 --roll west:1+600
    line north, roll 3: 533 stickers and 1 divider on 3 rolls
    line west, roll 1: 6 stickers and 0 dividers on 1 roll
    1 print file: every roll unwinds in packing order

The print files begin with reprint-001.lrn, and the list is reprint.csv. In place of the roll that
its column `replaces` names, the line uses the replacements by their numbers, and then goes on with
the job. Each replacement gets a whole leader.

If a replacement tears, throw away what's left of that roll's replacements, and name the original
roll again with another folder. Add to USED all that was taken off them: 198 labels turn
`north:3+149` into `north:3+347`.

`check-reprint` takes the same arguments, and checks a reprint again. Both commands exit with 2 for
a `--roll` that's malformed, isn't in the job, is named twice or has nothing left.

## What is proved, and what is only tested
A job is *right* if it keeps these rules, which src/rules.stet spells out:
- A line's rolls, taken by their numbers, give exactly its orders' stickers and spares in packing
  order. There's one divider between different prices, and none elsewhere.
- Each roll begins with exactly the leader's blanks, and its other blanks are at the core.
- Every sheet has the press's lanes, and no roll is over capacity.
- Each lane that isn't all blanks is in the roll list once, and every column there is true.

A reprint is right on the same terms, but has to give exactly what was left of each damaged roll.

**The compiler proves these things:**
- Every job or reprint that's made is right. The check passes only one that's right, and counts its
  stickers and dividers correctly.
- What's left of a damaged roll is what follows its first USED labels. So a line that swaps in the
  replacements packs just what was ordered, provided that the job's files decode the same way twice.
- Only `write` and `reprint` save, to the folder that they were given, and only what has passed the
  check. Apart from `--help`, a command exits with 0 only if what it loaded from that folder has
  passed too, and it loads every `.lrn` file there.
- A run whose check fails after it has saved tries to undo that save, and no other.
- No job is begun that needs more than 20,000 rolls, or whose leader leaves no room for its
  stickers, and those limits refuse no other job.
- In an order file that's accepted, each row below the header that isn't blank gives one order, with
  the values under its headings. No two orders look the same, and lines that look the same are typed
  the same. This doesn't rule out the two mistakes under "Limits".

The proofs know the sheets and the lists as they are in memory. That they're still right as files
is **checked on every run**, before saving and again from what was saved. That check can't notice a
mistake in reading the orders or in finding what's left of a roll, since the writer uses the same
code for those. An empty folder's replacement is also checked for its owner and permissions.

**The rest is only tested:**
- The check accepts a right job whose rolls are numbered in the order of printing.
- A valid order file is accepted, and one whose stray quotes hide orders is refused. The options are
  read as typed, and names such as `north` and `North` are found to look the same.
- The files are encoded, saved and loaded correctly. Print files have the same bytes as the old
  writer's, the lists mark the right names, and reprint.csv names the right damaged rolls.
- A crash, a failing disk, a dead decoder or a second run never leaves half a job. A run removes
  only its own files, and a reprint leaves the job's alone.
- An empty folder's permissions can be copied. Other users and mount points are only tried on a
  simulated disk, and access lists only on Linux.
- The report is printed correctly, and a job takes the fewest print files. Its blanks are kept low,
  but aren't always the fewest possible.

It isn't proved that the program never panics, or that it always ends.

## Limits
The format allows 255 lanes, and 4,294,967,295 labels on a roll. To catch a mistyped count, `write`
refuses a job that needs more than 20,000 rolls. For that, each line's stickers, spares and dividers
are divided by the capacity less the leader, and rounded up. A job may get a few more rolls, in
lanes that would be blank, and `check` has no such limit.

A job is held in memory. As examples from one machine, 100,000 orders took under a second and 140 MB
on 8 lanes, and 4 seconds and 500 MB on 255, or 10 seconds and 1.1 GB with more varied counts.
Planning slows from about 10,000 lines or damaged rolls: reprinting all of the 4-second job took 7
seconds, and 20,000 rolls on one lane took 2.

No command can notice these two mistakes in an order file:
- A file that's cut off at a row's end, or inside its last number, loses what came after.
- In a file with commas, an unquoted `4,50` or `1,200` is read as two cells. If the row also omits
  its last, ignored cell, the others shift. Write `4.50`, `"4,50"` or `1200`.

An order file with semicolons gets lists with semicolons, and a byte-order mark for Excel. The
checks read either form, with or without the mark.

In both lists, a name that a spreadsheet would show as a date gets a `'` before it. That's a name
with a digit, whose only letters are one unbroken word, in any case: an English or Dutch month, its
first three letters, `mrt` or `sept`. So `MAR12` and `12 mei` get one, and `MARKT12` and `mei`
don't. The checks accept such names marked or unmarked. A spreadsheet may still change others, such
as `WAAR`, `3 PM` or a month in another language, and a list that's saved that way fails the check.

An empty folder keeps its group and permissions. Where that can't be done while the job appears all
at once, as when the folder is another user's, it's refused. Name a new folder inside it then.

## Rare failures
If a job's report can't be printed, the exit code is 101, or 141 for a closed pipe, and `write` has
saved its job by then. The reprint commands exit with 2 instead, and `reprint` keeps nothing.

If the decoder dies or can't start, a command exits with 2 and says that the check couldn't be made.
If it can't even be launched, as when stickers.foreign is missing, that's also exit 2, but the
message is "the foreign module src/old_module can't start".

If what was saved fails its check or can't be checked, or the disk fails in the save's last step,
it's removed all at once, and the message says that nothing was kept. A folder that was there before
is left empty. If someone has taken some files out, the run removes the rest and says so. But in
these cases the files stay, and the message says not to print them, so remove them by hand:
- The disk is full or failing, or the folder is shared with a group that a new folder there wouldn't
  get.
- The folder was moved or replaced, even by a copy, or someone has added, written to, renamed or
  changed the permissions of a file in it.
- The folder is new and has a name of over 238 bytes.

A file that's put into the folder, or over one of its files, between the run's last look and the
removal goes with the rest. A run that's killed removes nothing, or may leave an empty folder, so
`check` whatever it has left.
