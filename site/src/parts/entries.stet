// Fields that read their own text, and all that she's told when they can't. Any other field for a
// figure is a plain one, which Stet refuses in its own words, such as "This isn't valid."
import widgets/toasts
import ../rules/clock
import ../rules/plan {
  Amount, CookingMinutes, Fires, Hours, KeepingHours, Stock, TimeOfDay, WashingMinutes,
}
import ../rules/typing { read_quantity }

// A kind of entry. She's shown `help` if `read` returns none.
pub data Entry<T> { read: fn(Str) -> T?, help: Str }

pub view EntryField<T: Owned + Copy + Equal>(shown: Str, entry: Entry<T>, on.entry: T, ...input) {
  fn enter(text: Str) {
    if entry.read(text) is some(typed) {
      on.entry(typed)
    } else {
      toasts.show(entry.help, kind: :warning)
    }
  }

  <input value={shown} on.change={enter(value)} .../>
}

pub const amount = Entry<Amount> {
  read: read_amount,
  help: "Enter an amount such as 2, 0.75 or 1/2, from 0.001 to 10000.",
}

pub const stock = Entry<Stock> { read: read_stock, help: "Enter an amount from 0 to 100000." }

pub const fires = Entry<Fires> { read: read_fires, help: "Enter from 1 to 99 fires." }

pub const washing = Entry<WashingMinutes> {
  read: read_washing,
  help: "Enter from 0 to 120 minutes.",
}

pub const cooking = Entry<CookingMinutes> {
  read: read_cooking,
  help: "Enter from 1 to 720 minutes.",
}

pub const keeping = Entry<KeepingHours> {
  read: read_keeping,
  help: "Enter from 0 to 72 hours, to a tenth.",
}

pub const serving_hour = Entry<TimeOfDay?> {
  read: read_serving_hour,
  help: "Enter a time from 12:00 am to 11:59 pm, such as 2:30 pm or 14:30.",
}

fn read_amount(text: Str) -> Amount? { Amount.of(try read_quantity(text)) }

fn read_stock(text: Str) -> Stock? {
  if text.is_blank() { 0 } else { Stock.of(try read_quantity(text)) }
}

fn read_fires(text: Str) -> Fires? { Fires.of(try text.trim().to_int()) }

fn read_washing(text: Str) -> WashingMinutes? { WashingMinutes.of(try text.trim().to_int()) }

fn read_cooking(text: Str) -> CookingMinutes? { CookingMinutes.of(try text.trim().to_int()) }

fn read_keeping(text: Str) -> KeepingHours? { KeepingHours.of(try Hours.read(text.trim())) }

// A blank is a good entry, which means that there's no serving hour.
fn read_serving_hour(text: Str) -> TimeOfDay?? {
  if text.is_blank() { some(none) } else { some(some(try clock.read_time(text))) }
}
