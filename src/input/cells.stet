// The kinds of cell that more than one file has.
import ../money { Money }
import ../spelling
import ./csv_file { BadRow }

pub type Name = Text where not spelling.is_blank(it), "can't be blank"

// Money.read would take 1.500 as 1.50, where its writer may have meant fifteen hundred.
pub fn amount_of(cell: Str, column: Str) -> Money {
  (_, decimals) = cell.cut('.')
  if Money.read(cell) is some(amount) and (decimals else "").size <= 2 { return amount }
  fail BadRow { reason: "{column}: must be an amount with at most two decimals, such as 30.50" }
}
