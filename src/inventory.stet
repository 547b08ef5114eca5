// The family's lost belongings, as rows of one or more things. inventory_csv.stet reads them.
import ./policy { Money, Usd }
import ./terms

pub type Years = Decimal(2)
pub type Age = Years where 0 <= it < 1000  // Anything more is a year, such as 2019.

pub type Quantity = Int where 1 <= it <= 9999

// A row's one receipt, for replacements. `spent` is the total for all the things that it covers.
pub data Receipt { spent: Money, covers: Quantity, is_submitted: Bool }

// One row of the inventory. Its cost and age are for one thing.
pub data Row {
  line: Size,  // in the file, counting from 1
  name: Text,
  category: Size,  // a position in the policy's list
  cost_new: Money,
  age: Age,
  quantity: Quantity = 1,
  receipt: Receipt? = none,  // none until a replacement is bought
} where (receipt?.covers else 0) <= quantity

// How many of the things have been replaced. They come first in the row.
pub fn Row.bought(self) -> Size { @receipt?.covers else 0 }

// One thing's part of its row's receipt, with what was spent on that thing alone.
pub type Share = not_bought | in_hand(Money) | submitted(Money)

// A receipt is shared evenly, and any cents left over go one each to the first things.
pub fn Row.share_of(self, at: Size) -> Share {
  require at < @quantity
  claim result == terms.share_of(self, at)

  receipt = @receipt else return :not_bought
  if at >= receipt.covers { return :not_bought }

  cents = receipt.spent.units
  spent = Usd.units(cents / receipt.covers + Int(at < cents % receipt.covers))
  if receipt.is_submitted { :submitted(spent) } else { :in_hand(spent) }
}

// A column of the file that isn't read. Its position counts from 0.
pub data IgnoredColumn { position: Size, name: Text }

pub data Inventory {
  rows: List<Row>,
  ignored: List<IgnoredColumn>,  // just those with a cell that isn't blank
}
