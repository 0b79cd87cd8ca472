// A field that gives its range when it refuses a figure. A plain one only says that it isn't valid.
import widgets/toasts
import ../rules/plan { CookingMinutes, Fires, Hours, KeepingHours, WashingMinutes }

pub data Range<T> { read: fn(Str) -> T?, help: Str }

pub const fires = Range<Fires> { read: read_fires, help: "Enter from 1 to 99 fires." }

pub const washing = Range<WashingMinutes> {
  read: read_washing,
  help: "Enter from 0 to 120 minutes.",
}

pub const cooking = Range<CookingMinutes> {
  read: read_cooking,
  help: "Enter from 1 to 720 minutes.",
}

pub const keeping = Range<KeepingHours> {
  read: read_keeping,
  help: "Enter from 0 to 72 hours, to a tenth.",
}

fn read_fires(text: Str) -> Fires? { Fires.of(try text.to_int()) }

fn read_washing(text: Str) -> WashingMinutes? { WashingMinutes.of(try text.to_int()) }

fn read_cooking(text: Str) -> CookingMinutes? { CookingMinutes.of(try text.to_int()) }

fn read_keeping(text: Str) -> KeepingHours? { KeepingHours.of(try Hours.read(text)) }

pub view RangeField<T: Owned + Copy + Equal>(shown: Str, range: Range<T>, on.figure: T, ...input) {
  fn enter(text: Str) {
    if range.read(text.trim()) is some(typed) {
      on.figure(typed)
    } else {
      toasts.show(range.help, kind: :warning)
    }
  }

  <input value={shown} on.change={enter(value)} .../>
}
