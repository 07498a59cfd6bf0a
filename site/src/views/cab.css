.panel {
  border: 1px solid #e0b35266;
  border-radius: 0.6rem;
  background: #24180fe6;
  color: var(--cream);
}

header {
  display: flex;
  align-items: center;
  gap: 0.25rem 1.5rem;
  width: 100%;
  padding: 0.4rem 1rem;
}

h1 {
  margin: 0;
  font-size: 1.1rem;
  letter-spacing: 0.1em;
  text-transform: uppercase;
  white-space: nowrap;
}

.tools { display: flex; margin-right: -0.5rem }
.tools button { color: var(--cream) }
.tools button:hover { background: #ffffff22 }

.notices { display: flex; flex-direction: column; align-items: center; gap: 0.35rem; width: 100% }

footer {
  display: grid;
  gap: 0.5rem;
  width: min(100%, 56rem);
  margin-top: auto;
  padding: 0.6rem 0.75rem 0.75rem;
}

@media (max-width: 860px) {
  header { column-gap: 0.75rem }
  h1 { position: absolute; clip-path: inset(50%) }
}

@media (max-width: 600px), (max-height: 480px) {
  header { padding: 0.2rem 0.6rem }
  footer { gap: 0.3rem; padding: 0.3rem 0.4rem 0.5rem }
}

@media (max-width: 600px) {
  header { flex-wrap: wrap; justify-content: space-between; column-gap: 0 }
}

@media (max-height: 480px) {
  .notices { flex-direction: row; justify-content: space-between; align-items: start }
}
