import fields
import extra/data_table { Query }

// One page with every row. A table that has no pages draws only the rows in view, and fixes its
// columns' widths, which suits neither fields nor paper.
pub const all_rows = Query { page_size: 100_000 }

// A row for a table whose cells look up the rest by its id.
pub data Named { id: Int, name: Text }
pub Named is fields.Fields
