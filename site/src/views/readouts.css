.readouts { display: flex; gap: 1.25rem; margin: 0 }
dt { color: var(--gold); font-size: 0.7rem; letter-spacing: 0.1em; text-transform: uppercase }

dd {
  margin: 0;
  font: 700 1.4rem/1.1 var(--font-heading);
  font-variant-numeric: lining-nums tabular-nums;
  white-space: nowrap;
}

small { color: #d9c8a8; font: 0.8rem var(--font-sans) }
#speed { min-width: 4rem }
.over dd { color: #ff9784 }
