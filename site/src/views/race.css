.race { display: grid; justify-items: center; gap: 0.25rem }

p {
  margin: 0;
  padding: 0.1rem 0.7rem;
  border-radius: 1rem;
  background: #24180fd9;
  color: var(--ghost);
  font-size: 0.8rem;
}

@media (max-height: 480px) {
  .race { justify-items: end }
}
