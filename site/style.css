@import "stet/look";

@palette { color: #a8322a; gray: warm }

:root {
  --font-heading: Palatino, "Palatino Linotype", Georgia, "Liberation Serif", serif;
  --cream: #fbf3dc;
  --gold: #e0b352;
  --taut: #ffa53a;
  --touching: #6fc0ff;
  color-scheme: light;
}

body { margin: 0; overflow: hidden; background: #24180f }
canvas { position: fixed; inset: 0; z-index: -1; width: 100%; height: 100% }

main {
  position: fixed;
  inset: 0;
  display: flex;
  flex-direction: column;
  align-items: center;
  gap: 0.6rem;
  padding: 0.75rem;
  outline: none;
}

.panel {
  border: 1px solid #e0b35266;
  border-radius: 0.6rem;
  background: #24180fe6;
  color: var(--cream);
}

main > header {
  display: flex;
  align-items: center;
  gap: 0.25rem 1.5rem;
  width: 100%;
  padding: 0.4rem 1rem;
}

main > header h1 {
  margin: 0;
  font-size: 1.1rem;
  letter-spacing: 0.1em;
  text-transform: uppercase;
  white-space: nowrap;
}

main > footer {
  display: grid;
  gap: 0.5rem;
  width: min(100%, 56rem);
  margin-top: auto;
  padding: 0.6rem 0.75rem 0.75rem;
}
