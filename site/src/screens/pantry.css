@media (width < 48rem) {
  .ledger :global(tr > :nth-child(n + 3)) { display: none }
}
