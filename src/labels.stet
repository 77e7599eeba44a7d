// What the press prints, and how it lies on the sheet.

pub data Price { currency: Text, cents: u32 }
pub data Sticker { order: Text, supermarket: Text, product: Text, price: Price }

// Blanks make a roll's leader, and fill a lane whose roll is shorter than its neighbors'.
pub type Label = blank | divider | sticker(Frozen<Sticker>)

// These two limits come from the old file format.
pub type Lanes = Int where 1 <= it <= 255
pub type Length = Int where 1 <= it <= 0xffff_ffff

// How many blanks a roll begins with, to be spoiled as it's threaded through the labeler.
pub type Leader = Int where it >= 0

// A row has a label for each lane, and is printed `repeat` times.
pub data Row { repeat: Length, labels: List<Label> }

// One run of the press, with its rows in the order that they're printed.
pub data Sheet { lanes: Lanes, rows: List<Row> }
  where every row in rows { row.labels.size == lanes }
