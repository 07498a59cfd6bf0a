@import "stet/look";

@palette { color: #a8322a; gray: warm }

:root {
  --font-heading: Palatino, "Palatino Linotype", Georgia, "Liberation Serif", serif;
  --cream: #fbf3dc;
  --gold: #e0b352;
  --taut: #ffa53a;
  --touching: #6fc0ff;
  --ghost: #d7f3ff;
  color-scheme: light;
}

body { margin: 0; overflow: hidden; background: #24180f }
canvas { position: fixed; inset: 0; z-index: -1; width: 100%; height: 100% }

main {
  position: fixed;
  inset: 0;
  display: flex;
  flex-direction: column;
  align-items: center;
  gap: 0.6rem;
  padding: 0.75rem;
  outline: none;
}

.panel {
  border: 1px solid #e0b35266;
  border-radius: 0.6rem;
  background: #24180fe6;
  color: var(--cream);
}

main > header {
  display: flex;
  align-items: center;
  gap: 0.25rem 1.5rem;
  width: 100%;
  padding: 0.4rem 1rem;
}

main > header h1 {
  margin: 0;
  font-size: 1.1rem;
  letter-spacing: 0.1em;
  text-transform: uppercase;
  white-space: nowrap;
}

main > header > .save-notice { flex: 0 1 14.5rem }
main > header:has(.save-notice) > .map { min-width: 3.5rem }

.notices { display: flex; flex-direction: column; align-items: center; gap: 0.35rem; width: 100% }

main > footer {
  display: grid;
  gap: 0.5rem;
  width: min(100%, 56rem);
  margin-top: auto;
  padding: 0.6rem 0.75rem 0.75rem;
}

.tools { display: flex; margin-right: -0.5rem }
.tools button { color: var(--cream) }
.tools button:hover { background: #ffffff22 }

@media (max-width: 860px) {
  main > header { column-gap: 0.75rem }
  main > header h1 { position: absolute; clip-path: inset(50%) }
}

@media (max-width: 600px), (max-height: 480px) {
  main { gap: 0.35rem; padding: 0.35rem }
  main > header { padding: 0.2rem 0.6rem }
  main > footer { gap: 0.3rem; padding: 0.3rem 0.4rem 0.5rem }
}

@media (max-width: 600px) {
  main > header { flex-wrap: wrap; justify-content: space-between; column-gap: 0 }
  main > header > .save-notice { flex: 1 1 0; margin-left: 0.4rem }
}

/* Where the figures' row has no room for a failed save's notice, it shares a second with the map. */
@media (max-width: 540px), (max-width: 1000px) and (min-height: 481px) {
  main > header:has(.save-notice) { flex-wrap: wrap; justify-content: space-between }
  main > header:has(.save-notice) > .map { flex: 1 0 calc(100% - 16.5rem); order: 1 }
  main > header > .save-notice { flex: 0 0 14.5rem; order: 2 }
}

@media (max-height: 480px) {
  .notices { flex-direction: row; justify-content: space-between; align-items: start }
}
