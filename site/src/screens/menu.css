hgroup { flex: 1 }
h1 { margin-inline-start: -0.45rem }
