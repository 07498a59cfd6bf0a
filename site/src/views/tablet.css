dl, dd, ol, ul, li, p { margin: 0; padding: 0; list-style: none }

.carved {
  display: grid;
  grid-template-columns: 1fr 1fr;
  padding: 0.6rem 0;
  border-block: 2px groove #f7eedb;
}

.carved dt { font: 700 0.85rem var(--font-heading); letter-spacing: 0.25em; text-transform: uppercase }

.numeral {
  color: #8a2a1c;
  font: 700 clamp(1.3rem, 5.5vw, 2.5rem) / 1.2 var(--font-heading);
  overflow-wrap: anywhere;
  text-shadow: var(--chisel);
}

.wagons { display: flex; flex-wrap: wrap; justify-content: center; gap: 3px }

.wagons li {
  display: grid;
  width: 2.55rem;
  padding: 0.15rem 0;
  border-radius: 3px;
  background: #6b55331a;
  box-shadow: inset 0 1px 2px #0004, 0 1px #fff8;
  font-size: 0.7rem;
}

.wagons b { font: 700 0.9rem var(--font-heading) }
.wagons .hurt { background: #7a1637; color: var(--cream) }

#ledger, .comparisons { font: 1rem var(--font-heading); font-variant-numeric: lining-nums }
.comparisons { display: flex; flex-wrap: wrap; justify-content: center; column-gap: 0.75rem; font-style: italic }

.wreaths { --laurel-size: 4.25rem; display: grid; grid-template-columns: repeat(3, 1fr); gap: 0.5rem }
.wreaths li { display: grid; justify-items: center; align-content: start }
.wreaths b { font-family: var(--font-heading); letter-spacing: 0.08em; text-transform: uppercase }
.wreaths small { color: inherit; text-wrap: balance }
.wreaths .lost b { color: #6d6150; text-decoration: line-through }

@media (max-width: 600px) {
  .wreaths { --laurel-size: 3rem; font-size: 0.8rem }
}

/* On a phone that's held sideways, what was stacked goes side by side. */
@media (max-height: 480px) {
  .carved { padding: 0.15rem 0; font-size: 0.85rem }
  .carved div { display: flex; flex-wrap: wrap; justify-content: center; align-items: baseline; column-gap: 0.6rem }
  .numeral { font-size: 1.3rem }
  #ledger, .comparisons { font-size: 0.9rem }

  .wreaths { --laurel-size: 2.5rem; font-size: 0.8rem; line-height: 1.25 }
  .wreaths li { grid-template-columns: auto auto; justify-content: center; justify-items: start; column-gap: 0.4rem; text-align: left }
  .wreaths li > :global(.laurel) { grid-row: span 2 }
}
