@import "stet/look";

@palette { color: #a8322a; gray: warm }

:root {
  --font-heading: Palatino, "Palatino Linotype", Georgia, "Liberation Serif", serif;
  --cream: #fbf3dc;
  --gold: #e0b352;
  --taut: #ffa53a;
  --touching: #6fc0ff;
  --ghost: #d7f3ff;
  color-scheme: light;
}

body { margin: 0; overflow: hidden; background: #24180f }
canvas { position: fixed; inset: 0; z-index: -1; width: 100%; height: 100% }

main {
  position: fixed;
  inset: 0;
  display: flex;
  flex-direction: column;
  align-items: center;
  gap: 0.6rem;
  padding: 0.75rem;
  outline: none;
}

.panel {
  border: 1px solid #e0b35266;
  border-radius: 0.6rem;
  background: #24180fe6;
  color: var(--cream);
}

main > header {
  display: flex;
  align-items: center;
  gap: 0.25rem 1.5rem;
  width: 100%;
  padding: 0.4rem 1rem;
}

main > header h1 {
  margin: 0;
  font-size: 1.1rem;
  letter-spacing: 0.1em;
  text-transform: uppercase;
  white-space: nowrap;
}

main > header > .save-notice { flex: 0 1 14.5rem }
main > header:has(.save-notice) > .map { min-width: 3.5rem }

.notices { display: flex; flex-direction: column; align-items: center; gap: 0.35rem; width: 100% }

main > footer {
  display: grid;
  gap: 0.5rem;
  width: min(100%, 56rem);
  margin-top: auto;
  padding: 0.6rem 0.75rem 0.75rem;
}

/* A slab of travertine, with a groove cut round its edge. */
dialog.stone {
  --chisel: 0 1px 0 #fffaeccc, 0 -1px 0 #3a261466;
  display: flex;
  flex-direction: column;
  gap: 0.9rem;
  width: min(100% - 1rem, 39rem);
  max-width: none;
  max-height: calc(100dvh - 1rem);
  padding: 1.75rem clamp(1.25rem, 4vw, 2rem);
  overflow: auto;
  border: 0;
  border-radius: 10px 6px 14px 5px;
  outline: 3px groove #f3e9d2;
  outline-offset: -0.8rem;
  background:
    radial-gradient(ellipse at 15% 10%, #fff8e880, transparent 45%),
    radial-gradient(ellipse at 90% 85%, #9c805540, transparent 50%),
    repeating-linear-gradient(177deg, transparent 0 17px, #9c80550f 19px 21px, transparent 24px 43px),
    #e3d6b9;
  box-shadow: inset 2px 2px 3px #fffa, inset -3px -4px 5px #5a432466, 0 6px #8f7b57, 0 20px 50px #000a;
  color: #3f3020;
  text-align: center;
}

dialog.stone::backdrop { background: #1a0f0866; backdrop-filter: none }
dialog.stone > * { margin: 0 }

/* Only this scrolls, so the title and the buttons stay in sight. The padding is for a scroll bar. */
dialog.stone > .inscription {
  display: grid;
  gap: inherit;
  margin-inline: -0.4rem;
  padding-inline: 0.4rem;
  overflow-y: auto;
}

.stone .heading { display: flex; flex-wrap: wrap; align-items: center; justify-content: center; gap: 0.5rem 1rem }

.stone h2 {
  margin: 0;
  outline: none;
  font: 700 clamp(1.4rem, 6vw, 2rem) / 1.15 var(--font-heading);
  letter-spacing: 0.16em;
  text-shadow: var(--chisel);
  text-transform: uppercase;
}

.stone h2 small { display: block; color: #8a2a1c; font-size: 0.8rem; letter-spacing: 0.4em }
.stone footer { display: flex; flex-wrap: wrap; justify-content: center; gap: 0.5rem }
.stone footer button:not(.primary) { border-color: #8f7b57; background: #f6edd8; color: inherit }

.tools { display: flex; margin-right: -0.5rem }
.tools button { color: var(--cream) }
.tools button:hover { background: #ffffff22 }

@media (max-width: 860px) {
  main > header { column-gap: 0.75rem }
  main > header h1 { position: absolute; clip-path: inset(50%) }
}

@media (max-width: 600px), (max-height: 480px) {
  main { gap: 0.35rem; padding: 0.35rem }
  main > header { padding: 0.2rem 0.6rem }
  main > footer { gap: 0.3rem; padding: 0.3rem 0.4rem 0.5rem }
}

@media (max-width: 600px) {
  main > header { flex-wrap: wrap; justify-content: space-between; column-gap: 0 }
  main > header > .save-notice { flex: 1 1 0; margin-left: 0.4rem }
}

/* Where the figures' row has no room for a failed save's notice, it shares a second with the map. */
@media (max-width: 540px), (max-width: 1000px) and (min-height: 481px) {
  main > header:has(.save-notice) { flex-wrap: wrap; justify-content: space-between }
  main > header:has(.save-notice) > .map { flex: 1 0 calc(100% - 16.5rem); order: 1 }
  main > header > .save-notice { flex: 0 0 14.5rem; order: 2 }
}

@media (max-height: 480px) {
  .notices { flex-direction: row; justify-content: space-between; align-items: start }
  dialog.stone { gap: 0.5rem; width: min(100% - 1rem, 46rem); padding-block: 1.25rem }
  .stone h2 { flex: none; font-size: 1.2rem }
  .stone .heading { flex-wrap: nowrap }
}
