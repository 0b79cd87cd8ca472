.pot-cards { display: grid; grid-template-columns: repeat(auto-fill, minmax(min(18rem, 100%), 1fr)); gap: 0.9rem }

@media print {
  /* A short card isn't stretched onto the next sheet by a very long one beside it. The rows have no
     gap, since Chromium can then leave out the last cards when earlier ones take two sheets. */
  .pot-cards { align-items: start; row-gap: 0 }
  .pot-cards > :global(*) { margin-bottom: 0.9rem }

  /* A round's heading asks for a usual card's height below it. Given `break-after: avoid`, the
     browser would cut a long card in two sooner than part it from the heading. */
  section > hgroup {
    --below: min(30rem, 50vh);
    margin-bottom: calc(1rem - var(--below));
    padding-bottom: var(--below);
    break-inside: avoid;
  }
}
