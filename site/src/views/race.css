.race, .splits { display: grid; justify-items: center; gap: 0.25rem }

p {
  margin: 0;
  padding: 0.1rem 0.7rem;
  border-radius: 1rem;
  background: #24180fd9;
  color: var(--ghost);
  font-size: 0.8rem;
}

.split { padding: 0.2rem 0.9rem; color: var(--cream); font-size: 1.05rem; font-variant-numeric: tabular-nums }
.ahead b { color: #8fd68a }
.behind b { color: #ff9784 }

@media (max-height: 480px) {
  .race, .splits { justify-items: end }
}
