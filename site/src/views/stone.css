/* A slab of travertine, with a groove cut round its edge. */
dialog.stone {
  --chisel: 0 1px 0 #fffaeccc, 0 -1px 0 #3a261466;
  display: flex;
  flex-direction: column;
  gap: 0.9rem;
  width: min(100% - 1rem, 39rem);
  max-width: none;
  max-height: calc(100dvh - 1rem);
  padding: 1.75rem clamp(1.25rem, 4vw, 2rem);
  overflow: auto;
  border: 0;
  border-radius: 10px 6px 14px 5px;
  outline: 3px groove #f3e9d2;
  outline-offset: -0.8rem;
  background:
    radial-gradient(ellipse at 15% 10%, #fff8e880, transparent 45%),
    radial-gradient(ellipse at 90% 85%, #9c805540, transparent 50%),
    repeating-linear-gradient(177deg, transparent 0 17px, #9c80550f 19px 21px, transparent 24px 43px),
    #e3d6b9;
  box-shadow: inset 2px 2px 3px #fffa, inset -3px -4px 5px #5a432466, 0 6px #8f7b57, 0 20px 50px #000a;
  color: #3f3020;
  text-align: center;
}

dialog.stone::backdrop { background: #1a0f0866; backdrop-filter: none }
dialog.stone > * { margin: 0 }

/* Only this scrolls, so the title and the buttons stay in sight. The padding is for a scroll bar. */
dialog.stone > .inscription {
  display: grid;
  gap: inherit;
  margin-inline: -0.4rem;
  padding-inline: 0.4rem;
  overflow-y: auto;
}

.stone .heading { display: flex; flex-wrap: wrap; align-items: center; justify-content: center; gap: 0.5rem 1rem }

.stone h2 {
  margin: 0;
  outline: none;
  font: 700 clamp(1.4rem, 6vw, 2rem) / 1.15 var(--font-heading);
  letter-spacing: 0.16em;
  text-shadow: var(--chisel);
  text-transform: uppercase;
}

.stone h2 small { display: block; color: #8a2a1c; font-size: 0.8rem; letter-spacing: 0.4em }
.stone footer { display: flex; flex-wrap: wrap; justify-content: center; gap: 0.5rem }
.stone footer :global(button:not(.primary)) { border-color: #8f7b57; background: #f6edd8; color: inherit }

@media (max-height: 480px) {
  dialog.stone { gap: 0.5rem; width: min(100% - 1rem, 46rem); padding-block: 1.25rem }
  .stone h2 { flex: none; font-size: 1.2rem }
  .stone .heading { flex-wrap: nowrap }
}
