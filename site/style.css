@import "stet/look";

@palette { color: #c2410c; gray: warm }

:root {
  --font-heading: "Iowan Old Style", "Palatino Linotype", Palatino, Georgia, serif;
  --radius: 10px;
  --indigo: #1e2457;
  --paper: light-dark(#fdf8f0, #181513);
  --band: light-dark(#f8eedd, #2b2520);
}

@media screen {
  body, .shell { background: var(--paper) }
}

@media print {
  .screen-only, .shell > header { display: none }
}

h2, h3 { font-family: var(--font-heading) }
h1 { font-size: 2.1rem }
h2 { font-size: 1.4rem }
main.flow { max-width: 80rem }
main.flow > section { margin-block: 0; padding-block: 0.9rem 0; border: 0 }
hgroup p { max-width: none }

/* Padding would go over to a new sheet with what's below it, and leave that less than the whole sheet. */
@media print {
  main.flow > section { margin-top: 0.9rem; padding-top: 0 }
}

/* The top bar is a strip of indigo adire cloth. */
.shell > header { background: var(--indigo) url(/adire.svg); color: #fff }
.shell > header nav a { color: #dfe2fa }
.shell > header nav a:hover { background: #ffffff1f }
.shell > header nav a[aria-current] { background: #fdf1dc; color: var(--indigo) }
.flag-count { min-width: 1.2rem; border-radius: 1rem; background: #ffc53d; color: #3b2500; font: 700 0.75rem/1.2rem var(--font-sans); text-align: center }
.tools { --gap: 0.25rem }
.tools > button { color: #fff }
.tools > button:is(:hover, [aria-expanded="true"]) { background: #ffffff1f }
.brand { font: 700 1.3rem var(--font-heading); color: #ffc98a }

@media (width > 80rem) {
  .shell > header { padding-inline: calc(50% - 37.5rem) }
}

@media (48rem <= width < 66rem) {
  .shell > header nav svg { display: none }
}

@media (48rem <= width < 56rem) {
  .brand svg, .tools .wide-only { display: none }
}

/* On a phone, the nav is a bar of its own along the bottom. */
@media (width < 48rem) {
  .shell > header nav { background: var(--indigo) }
  .shell > header nav a { position: relative }
  .flag-count { position: absolute; inset: 0.15rem auto auto calc(50% + 0.6rem) }
}

/* A data table that sits in a box of its own. */
.ledger {
  margin-inline: 0;
  padding-inline: 0;
  border: 1px solid var(--border);
  border-radius: var(--radius);
  background: var(--card);
}

.ledger :is(td, th) { padding-inline: 0.75rem }
.ledger td { padding-block: 0.3rem }
.ledger tr { break-inside: avoid }

.add-tile { height: auto; min-height: 3rem; border: 1px dashed var(--input); background: none; box-shadow: none }

/* Each dish keeps its color on every screen. */
.dish-0 { --dish: #4a5aa8 }
.dish-1 { --dish: #dd4f1e }
.dish-2 { --dish: #b5b334 }
.dish-3 { --dish: #1f7a68 }
.dish-4 { --dish: #dcbf85 }
.dish-5 { --dish: #76533f }
.dish-6 { --dish: #e0a417 }
.dish-7 { --dish: #43893b }
.dish-8 { --dish: #d9753b }
.dish-9 { --dish: #9c2f35 }
.dish-10 { --dish: #efb93f }
.dish-11 { --dish: #d96a5b }
