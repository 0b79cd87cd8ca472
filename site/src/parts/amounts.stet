// Fields for quantities, which take fractions as well as decimals.
import widgets/toasts
import ../rules/plan { Amount, Stock }
import ../rules/typing { read_quantity, write_quantity }

pub const amount_help = "Enter an amount such as 2, 0.75 or 1/2, from 0.001 to 10000."

pub fn read_amount(text: Str) -> Amount? { Amount.of(try read_quantity(text)) }

pub view AmountField(amount: Amount?, on.amount: Amount, ...input) {
  fn enter(text: Str) {
    if read_amount(text) is some(typed) {
      on.amount(typed)
    } else {
      toasts.show(amount_help, kind: :warning)
    }
  }

  <input
    inputmode="decimal"
    value={if amount is some(known) { write_quantity(known) } else { "" }}
    on.change={enter(value)}
    ...
  />
}

pub view StockField(stock: Stock, on.stock: Stock, ...input) {
  fn enter(text: Str) {
    if text.is_blank() {
      on.stock(0)
    } else if read_quantity(text) is some(quantity) and Stock.of(quantity) is some(typed) {
      on.stock(typed)
    } else {
      toasts.show("Enter an amount from 0 to 100000.", kind: :warning)
    }
  }

  <input inputmode="decimal" value={write_quantity(stock)} on.change={enter(value)} .../>
}
