.mend { justify-content: space-between }
.input { width: 7.5rem; background: var(--card) }
button { border-color: var(--input); background: var(--card) }

@media screen {
  .conversion { display: flex; flex-flow: row wrap; align-items: center; gap: 0.5rem }
}
