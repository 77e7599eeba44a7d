# Notes

## Open questions
None.

## Rules that must always hold
1. Each order gets exactly the stickers that it asked for, plus its spares.
2. A packing line's rolls unwind in the order that the line packs.
3. There's a divider wherever the price changes, and nowhere else.
4. Stickers for different packing lines never share a roll.
5. No roll is longer than the roll capacity, counting its leader, dividers and other blanks.
6. The old decoder reads every print file, and the roll list says what's really on each roll.
7. The press never gets half a job or a mix of two jobs. One that failed its check, or couldn't be
   checked, is never left for the press unless the message says so.
8. One packing line never becomes two, and one order is never printed twice, because of capitals.
9. A refused `write` leaves nothing behind, and no `write` changes who may use an existing folder.
10. A line that swaps a damaged roll for its replacements packs exactly the labels that it would
    have packed, in the same order. Two damaged rolls never share a replacement.
11. No reprint is saved from a job that fails its check, or without passing its own.
12. A reprint never changes the job's files.
13. Rules 4 to 7 and 9 hold for a reprint too, and a failed one leaves nothing behind, unless
    removing it could break rule 7 or 16.
14. Every listed roll, of a job or a reprint, begins with exactly the N blanks of `--leader N`.
    Throwing those away never costs a line a sticker or a divider, and leaves it no blank before the
    roll's core.
15. Without `--leader`, or with 0, every job, reprint and report is as it was before that option,
    apart from the `'` before a name that looks like a date.
16. No run removes files that it didn't save, other than a killed save's private leftovers.

## Other rules
- A job takes the fewest print files that can hold it. Within those, a line's labels are spread over
  free lanes to shorten the sheet, so a small job for one line comes on several short rolls.
- A price change gets its divider even on a roll change, so a roll can begin or end with one.
- Spares come straight after their order's stickers, which they look the same as.
- An order may appear only once in the order file, so that a row pasted twice isn't printed twice.
- The order file's header is its first row that isn't blank. It decides the separator, which may
  also be a tab or a bar. Every other row that isn't blank needs as many cells as the header.
- A quoted cell in an ignored column may have line breaks, but a note that looks as if it holds
  orders is refused, since two stray quotes would hide orders in just that way. That's a cell with a
  line break that the separator splits into eight or more parts, one of them a whole number.
- Spaces around a cell are dropped, but a quoted cell can't have any outside its quotes.
- Names look the same if they differ only in case, in invisible characters, in the spaces between
  their words or in how an accent was typed. `Cafe` and `Café` are two names, as are `d'r` and
  `d’r`. Two orders that look the same count as a repeat, and two such packing lines are refused
  unless they're typed the same. Names are printed as typed. A name with nothing to see is empty.
- So that capitals never split a line, `ß` counts as `ss`, and `ı` and `İ` as `i`. So `Maße` and
  `Masse` look the same, as do `kır` and `kir`.
- A price with three decimals is refused, since `1.500` may mean 1500.
- The same amount in another currency is a different price. An order with no stickers and no
  spares prints nothing, and causes no divider.
- A roll that's shorter than its neighbors is filled up with blanks at the core, so its leader is
  followed by a label that's needed. A lane that's all blanks isn't in the roll list.
- If the leader is as long as the capacity, `write` still accepts a job with nothing to print.
- A repeated `--lanes`, `--capacity` or `--leader` takes its last value.
- Only `write` refuses a leader for being as long as the capacity. To the other commands it's a
  leader that the job's rolls don't have, so they exit with 1.
- `write` unwinds a job twice: before saving it, so that a bad job never reaches the disk, and then
  from the saved files.
- `check` reads every `.lrn` file in the folder, even one that says `.LRN`, in the order of their
  names. So it fails on a Mac's stray `._run-001.lrn`, which the press might read. It ignores other
  files apart from `rolls.csv`.
- The roll list's rows may be in any order for `check`, but a line's rolls have to be numbered in
  the order that they're printed, and from left to right on a sheet.
- In both lists, a name that a spreadsheet would run, or change as a number, such as `007`, gets a
  `'`. A marked row has every cell in quotes. In README.md's rule for dates, a digit is 0 to 9,
  and a letter may be of any alphabet.
- An empty folder is replaced by one with the same owner, group, mode, access lists and other
  extended attributes. `write` refuses, and advises a new folder inside it, if the folder is another
  user's, has a group that this user can't give, is `.`, a link or a mount point, is in a folder
  that this user can't change, or has a name of over 238 bytes.
- A `write` that's killed may leave part of its job in `.partial-tree-of-FOLDER`, beside the folder,
  until the next `write` to that folder.
- With nothing to print, a job has a roll list with no rolls, and no print files.
- A malformed `--roll` is refused first. Then comes the job's check, then a line or roll that the
  job lacks, then a roll that's named twice, and last one that has nothing left.
- What a damaged roll held is read from the job's saved files, however they were cut. Its
  replacements neither add nor drop a spare or a divider, so one may hold just a divider.
- Damaged rolls are taken by line, in the order of the job's report, and then by number. Each is cut
  and spread over the lanes as a packing line is. The limit of 20,000 rolls doesn't apply.
- `check-reprint` reads its folder as `check` does, with `reprint.csv` in place of `rolls.csv`. So
  it exits with 2 if that list is missing, and accepts replacements that were cut another way.
- A reprint's folder may be inside the job's, unless its name ends in `.lrn`, since the job would
  then fail its check. A job inside `.partial-tree-of-FOLDER` is refused, since saving clears that.
- A job or reprint is also removed if the disk fails in the save's last step. It stays whole, and
  the message says so, on a full or failing disk, or in a folder that's shared with a group which a
  new folder there wouldn't get. A disk error may leave `.partial-tree-of-FOLDER`, and a kill during
  the removal may leave an empty folder.
- A failing run removes nothing if its folder was moved or replaced, or if it holds any file that
  someone else has added, written to, renamed or given other permissions. If files have only been
  taken out, it removes the rest, and says so. It can't tell its own files, and so leaves them, in a
  new folder whose name has over 238 bytes.
- A decoder that runs out of memory counts as one that died. One that dies between two calls is
  started again, and the run goes on, since its check is still made.
- No stack trace is ever printed. A panic is one line with its place, and exit 101. If the program
  itself runs out of memory, it exits with 102. If either cuts a check short, nothing is kept.
