// A pot on its fire, cut away to show how full it is.
import ../rules/plan { Pot, Vessel }

// Each outline has its bottom at y = 120.
table outline(vessel: Vessel) -> Literal {
  :pot => "M25 30 Q17 60 19 85 Q21 120 55 120 H105 Q139 120 141 85 Q143 60 135 30"
  :pan => "M13 70 L20 100 Q25 120 50 120 H110 Q135 120 140 100 L147 70"
}

table handles(vessel: Vessel) -> Literal {
  :pot => "M18 30 H142 M22 44 q-17 -2 -16 10 t13 9 M138 44 q17 -2 16 10 t-13 9"
  :pan => "M3 64 L13 70 H147 L157 64"
}

table depth(vessel: Vessel) -> F64 {
  :pot => 90.0
  :pan => 50.0
}

pub view PotDrawing(pot: Pot, percent_full: Int, is_on_fire: Bool = true) {
  line_y = 120.0 - depth(pot.vessel) * F64(pot.fill_line) / 100.0

  <svg
    viewBox="0 0 160 156"
    role="img"
    aria-label="{percent_full}% full, with its fill line at {pot.fill_line}%"
  >
    if is_on_fire {
      <path
        class="steam"
        transform="translate(0 {90.0 - depth(pot.vessel)})"
        d="M60 22 q-6 -5 0 -9 t0 -9 M80 22 q-6 -5 0 -9 t0 -9 M100 22 q-6 -5 0 -9 t0 -9"
      />
      <path class="logs" d="M40 151 L118 142 M42 142 L120 151"/>
      <path
        class="flame"
        d="M54 144 q-18 -10 -12 -28 l12 12 l8 -16 l10 12 l8 -14 l8 14 l10 -12 l8 16 l12 -12 q6 18 -12 28 z"
      />
      <path class="embers" d="M66 144 q-8 -5 -5 -13 l10 6 l9 -12 l9 12 l10 -6 q3 8 -5 13 z"/>
    }
    <path class="inside" d={outline(pot.vessel)}/>
    <path class="food" d={outline(pot.vessel)} style.--full={percent_full}/>
    <line class="fill-line" x1="22" x2="138" y1={line_y} y2={line_y}/>
    <path class="iron" d={outline(pot.vessel)}/>
    <path class="iron" d={handles(pot.vessel)}/>
  </svg>
}
