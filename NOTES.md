# Notes

## Open questions
None.

## Rules that must always hold
1. Each order gets exactly the stickers that it asked for, plus its spares.
2. A packing line's rolls unwind in the order that the line packs.
3. There's a divider wherever the price changes, and nowhere else.
4. Stickers for different packing lines never share a roll, in a job or a reprint.
5. No roll or replacement is longer than the capacity, counting its leader, dividers and blanks.
6. The old decoder reads every print file, and both lists say what's really on each roll.
7. A run leaves the press one whole job or reprint that has passed its check, or else nothing. It
   never leaves half of one or a mix of two, saves no reprint from a job that fails its check, and
   removes no files that it didn't save, other than a killed save's private leftovers. If a failing
   run can't remove its work on those terms, that stays whole, and the message says so.
8. No run changes who may use an existing folder, and a reprint never changes the job's files.
9. One packing line never becomes two, and one order is never printed twice, because of capitals.
10. A line that swaps a damaged roll for its replacements packs exactly the labels that it would
    have packed, in the same order. Two damaged rolls never share a replacement.
11. Every listed roll, of a job or a reprint, begins with exactly the N blanks of `--leader N`.
    Throwing those away never costs a line a sticker or a divider, and leaves it no blank before the
    roll's core.

## Other rules
### The order file
- Its header is its first row that isn't blank. That decides the separator, which may also be a tab
  or a bar. Every other row that isn't blank needs as many cells as the header.
- Spaces around a cell are dropped, but a quoted cell can't have any outside its quotes.
- A quoted cell in an ignored column may have line breaks, but a note that looks as if it holds
  orders is refused, since two stray quotes would hide orders in just that way. That's a cell with a
  line break that the separator splits into eight or more parts, one of them a whole number.
- Names look the same if they differ only in case, in invisible characters, in the spaces between
  their words or in how an accent was typed. `ß` counts as `ss`, and `ı` and `İ` as `i`. But `Cafe`
  and `Café` are two names, as are `d'r` and `d’r`.
- Names are printed as typed, and a name with nothing to see is empty.
- A price with three decimals is refused, since `1.500` may mean 1500.

### The rolls
- A line's labels are spread over free lanes to shorten the sheet, so a small job for one line comes
  on several short rolls. A roll that's shorter than its neighbors gets blanks at the core.
- Spares come straight after their order's stickers, which they look the same as.
- The same amount in another currency is a different price.
- A price change gets its divider even on a roll change, so a roll can begin or end with one.
- An order with no stickers and no spares prints nothing, and causes no divider. A job with nothing
  to print has a roll list with no rolls, and no print files.
- A lane that's all blanks isn't in the roll list.
- In both lists, a name that a spreadsheet would run, or change as a number, such as `007`, gets a
  `'`. A marked row has every cell in quotes. In README.md's rule for dates, a digit is 0 to 9,
  and a letter may be of any alphabet.

### Options and checks
- A repeated `--lanes`, `--capacity` or `--leader` takes its last value.
- Only `write` refuses a leader for being as long as the capacity, and only if there's something to
  print. To the other commands it's a leader that the job's rolls don't have, so they exit with 1.
- `check` reads every `.lrn` file in the folder, even one that says `.LRN`, in the order of their
  names. So it fails on a Mac's stray `._run-001.lrn`, which the press might read. It ignores other
  files apart from `rolls.csv`.
- The roll list's rows may be in any order for `check`, but a line's rolls have to be numbered in
  the order that they're printed, and from left to right on a sheet.
- A decoder that runs out of memory counts as one that died. One that dies between two calls is
  started again, and the run goes on, since its check is still made.
- No stack trace is ever printed. A panic is one line with its place, and exit 101. If the program
  itself runs out of memory, it exits with 102.

### Folders
- An empty folder is replaced by one with the same owner, group, mode, access lists and other
  extended attributes. `write` refuses, and advises a new folder inside it, if the folder is another
  user's, has a group that this user can't give, is `.`, a link or a mount point, is in a folder
  that this user can't change, or has a name of over 238 bytes.
- A kill or a disk error may leave part of a job in `.partial-tree-of-FOLDER`, beside the folder,
  until the next save to that folder.
- A reprint's folder may be inside the job's, unless its name ends in `.lrn`, since the job would
  then fail its check. A job inside `.partial-tree-of-FOLDER` is refused, since saving clears that.

### Reprints
- A malformed `--roll` is refused first. Then comes the job's check, then a line or roll that the
  job lacks, then a roll that's named twice, and last one that has nothing left.
- What a damaged roll held is read from the job's saved files, however they were cut. Its
  replacements neither add nor drop a spare or a divider, so one may hold just a divider.
- Damaged rolls are taken by line, in the order of the job's report, and then by number. Each is cut
  and spread over the lanes as a packing line is. The limit of 20,000 rolls doesn't apply.
- `check-reprint` reads its folder as `check` does, with `reprint.csv` in place of `rolls.csv`. So
  it exits with 2 if that list is missing, and accepts replacements that were cut another way.
