# Bouquet Sticker Lane Writer

`stickers` turns supermarket orders into print files for a press that prints several stickers
abreast. Once the sheet is slit, each roll belongs to one packing line and unwinds in that line's
order, with a divider wherever the price changes. It replaces the old C writer in legacy/, and
checks its own work by unwinding what the old C decoder reads from the files.

## Running it
Build it with `stet build -o tmp/stickers`, which needs a C compiler. Keep the folder
stickers.foreign beside the program.

    $ tmp/stickers write example/orders.csv tmp/job --lanes 4 --capacity 1000
    line north: 3,030 stickers and 1 divider on 5 rolls
    line south: 1,365 stickers and 1 divider on 2 rolls
    line west: 606 stickers and 0 dividers on 1 roll
    2 print files: every roll unwinds in packing order

`--capacity` is the most labels that fit on a roll. The folder has to be new or empty. To check it
again later, as after copying it to the press or changing an order:

    $ tmp/stickers check example/orders.csv tmp/job --lanes 4 --capacity 1000

The exit code is 0 if the job is right, 1 if it fails the check, and 2 for bad input or a file that
can't be read or written.

**The orders** are a UTF-8 CSV file, with commas or semicolons. Each line packs its orders from the
top down. These columns are required, and others are ignored. A price may be `4.99` or `4,99`.

    order,line,supermarket,product,currency,price,stickers,spares
    AH-101,north,Albert Heijn,Roses,EUR,4.99,1200,12

**The job** has a print file for each run of the press, from run-001.lrn on, in the format that
legacy/lanerun.h describes. Its roll list, rolls.csv, says where each lane's roll goes. A line uses
its rolls by their numbers, and `stickers` includes the spares.

    file,lane,line,roll,of,stickers,dividers,blanks,first_order,last_order
    run-001.lrn,3,north,3,5,682,1,0,AH-102,ED-731

The format allows 255 lanes, and 4,294,967,295 labels on a roll. A job is held in memory: 100,000
orders on 8 lanes take about a second and 100 MB.

## How sure it is
**Proved,** for each stage by itself:
- A line's sequence has exactly each order's stickers plus its spares, order by order, with one
  divider between different prices and none elsewhere (src/sequence.stet).
- A line's rolls, one after another, hold exactly its own sequence and nothing of another line's.
  None is over capacity (src/plan.stet, src/rolls.stet).
- Each lane of a sheet, read last label first, gives its roll and then only blanks. The sheet is as
  long as its longest roll (src/layout.stet).

**Checked on every run:** all of those rules and the roll list, by unwinding the old decoder's
output on simulated packing lines. It's proved that no job is saved unless that check has passed.

**Only tested:** the check itself, reading the orders, grouping them by line and joining the stages,
the roll list, the C module (which runs in a sandbox), that the new writer's bytes equal the old
one's, that a job takes the fewest print files, and that a crash or a second run never leaves half a
job. The number of blanks is kept low, but isn't always the least possible.
