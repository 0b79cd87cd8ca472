.amount { display: grid; grid-template-columns: 4.5rem minmax(6rem, 10rem); gap: 0.5rem }

form { display: grid; grid-template-columns: 3fr 1fr 2fr auto; align-items: center; gap: 0.5rem; max-width: none }
form :global(input) { width: 100%; min-width: 0 }

@media (width < 40rem) {
  form { grid-template-columns: 1fr 1fr }
}
