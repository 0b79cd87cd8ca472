svg { width: 6.75rem; flex: none; fill: none; stroke-linecap: round; stroke-linejoin: round }

.iron { stroke: light-dark(#34302e, #a9a29d); stroke-width: 5.5 }
.inside { fill: light-dark(#f1ebe3, #302b28) }
.food { fill: var(--dish); clip-path: inset(calc(100% - var(--full) * 1%) 0 0) fill-box }
.fill-line { stroke: var(--foreground); stroke-width: 1.5; stroke-dasharray: 4 5 }
.steam { stroke: var(--input); stroke-width: 2.5; opacity: 0.5 }
.logs { stroke: #7a5230; stroke-width: 7 }
.flame { fill: #f2762b }
.embers { fill: #ffd04d }
