.readouts { display: flex; gap: 1.25rem; margin: 0 }
dt { color: var(--gold); font-size: 0.7rem; letter-spacing: 0.1em; text-transform: uppercase }

dd {
  margin: 0;
  font: 700 1.4rem/1.1 var(--font-heading);
  font-variant-numeric: lining-nums tabular-nums;
  white-space: nowrap;
}

small { color: #d9c8a8; font: 0.8rem var(--font-sans) }
#speed { min-width: 4rem }
.over dd { color: #ff9784 }

@media (max-width: 600px), (max-height: 480px) {
  .readouts { gap: 0.6rem }
  dt { font-size: 0.6rem; letter-spacing: 0.05em }
  dd { font-size: 1.05rem }
  small { font-size: 0.68rem }
  #speed { min-width: 3rem }
}
