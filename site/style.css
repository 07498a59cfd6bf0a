@import "stet/look";

@palette { color: #a8322a; gray: warm }

:root {
  --font-heading: Palatino, "Palatino Linotype", Georgia, "Liberation Serif", serif;
  --cream: #fbf3dc;
  --gold: #e0b352;
  --taut: #ffa53a;
  --touching: #6fc0ff;
  --ghost: #d7f3ff;
  color-scheme: light;
}

body { margin: 0; overflow: hidden; background: #24180f }
canvas { position: fixed; inset: 0; z-index: -1; width: 100%; height: 100% }

main {
  position: fixed;
  inset: 0;
  display: flex;
  flex-direction: column;
  align-items: center;
  gap: 0.6rem;
  padding: 0.75rem;
  outline: none;
}

@media (max-width: 600px), (max-height: 480px) {
  main { gap: 0.35rem; padding: 0.35rem }
}
