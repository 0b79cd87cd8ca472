@media screen {
  label { display: flex; flex-direction: row; align-items: center; gap: 0.6rem; white-space: nowrap }
}

label :global(input) { width: 9.5rem }
