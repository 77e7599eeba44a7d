# Notes

## Open questions
- **May two names share their capitals?** `Maße` and `Masse` are both `MASSE`, and Turkish `kır` and
  `kir` can both be `KIR`. So that capitals never split a line, `ß` counts as `ss`, and `ı` and `İ`
  as `i`. A file that needs both names of such a pair is refused.

## Rules that must always hold
1. Each order gets exactly the stickers that it asked for, plus its spares.
2. A packing line's rolls unwind in the order that the line packs.
3. There's a divider wherever the price changes, and nowhere else.
4. Stickers for different packing lines never share a roll.
5. No roll is longer than the roll capacity, counting its dividers and blanks.
6. The old decoder reads every print file, and the roll list says what's really on each roll.
7. The press never gets half a job, a mix of two jobs, or a job that failed its check.
8. One packing line never becomes two, and one order is never printed twice, because of capitals.
9. A refused `write` leaves nothing behind, and no `write` changes who may use an existing folder.

## Other rules
- A job takes the fewest print files that can hold it. Within those, a line's labels are spread over
  free lanes to shorten the sheet, so a small job for one line comes on several short rolls.
- A price change gets its divider even on a roll change, so a roll can begin or end with one.
- Spares come straight after their order's stickers, which they look the same as.
- An order may appear only once in the order file, so that a row pasted twice isn't printed twice.
- The order file's header is its first row that isn't blank. It decides the separator, which may
  also be a tab or a bar. Every other row that isn't blank needs as many cells as the header.
- A quoted cell in an ignored column may have line breaks, but a note that looks as if it holds
  orders is refused, since two stray quotes would hide orders in just that way. That's a cell with a
  line break that the separator splits into eight or more parts, one of them a whole number.
- Spaces around a cell are dropped, but a quoted cell can't have any outside its quotes.
- Names look the same if they differ only in case, in invisible characters, in the spaces between
  their words or in how an accent was typed. `Cafe` and `Café` are two names. Two orders that look
  the same count as a repeat, and two such packing lines are refused unless they're typed the same.
  Names are printed as typed. A name with nothing to see is empty.
- A price with three decimals is refused, since `1.500` may mean 1500.
- The same amount in another currency is a different price. An order with no stickers and no
  spares prints nothing, and causes no divider.
- A roll that's shorter than its neighbors is filled up with blanks at the core, so it begins with
  a label that's needed. A lane that's all blanks isn't in the roll list.
- `write` unwinds a job twice: before saving it, so that a bad job never reaches the disk, and then
  from the saved files.
- `check` reads every `.lrn` file in the folder, even one that says `.LRN`, in the order of their
  names. It ignores other files apart from `rolls.csv`.
- The roll list's rows may be in any order for `check`, but a line's rolls have to be numbered in
  the order that they're printed, and from left to right on a sheet.
- In the roll list, a name that a spreadsheet would run or change, such as `007`, gets a `'`.
- An empty folder is replaced by one with the same owner, group, mode, access lists and other
  extended attributes. `write` refuses, and advises a new folder inside it, if the folder is another
  user's, has a group that this user can't give, is `.`, a link or a mount point, is in a folder
  that this user can't change, or has a name of over 238 bytes.
- A `write` that's killed may leave part of its job in `.partial-tree-of-FOLDER`, beside the folder,
  until the next `write` to that folder.
- With nothing to print, a job has a roll list with no rolls, and no print files.
