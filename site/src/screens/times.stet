// What the cards say about the day, once there's a serving hour.
import icons { Icon }
import ../party
import ../rules/bookings { Day }
import ../rules/clock
import ../rules/potfuls { Potful }
import ../rules/timed

pub view DaySummary(day: Day) {
  "{party.potfuls.size.with_noun("potful")} for {party.plan.title}, to serve at {clock.time(day.serving_hour)}. "
  if party.potfuls.first()?.batch.slot is some(:booked(first)) {
    <b class="start">"The first starts at {clock.time(first.starts)}. "</b>
  }
}

pub fn fire_name(fire: Int?) -> Text {
  if fire is some(number) { "Fire {number}" } else { "No fire" }
}

pub view CardTimes(potful: Potful) {
  :booked(booking) = potful.batch.slot else return

  <ul class="times">
    <li class="fire">{fire_name(booking.fire)}</li>
    <li><small>"On "</small><b>{clock.time(booking.starts)}</b></li>
    <li><small>"Off "</small><b>{clock.time(booking.ends)}</b></li>
  </ul>
  <WaitMark potful={potful}/>
}

pub view WaitMark(potful: Potful) {
  day = party.day else return
  wait = timed.overlong_wait(potful.batch, potful.order.dish.recipe, day) else return

  <p class="too-long warning"><Icon name={icons.flag}/>"Waits too long: {clock.length(wait)}"</p>
}
