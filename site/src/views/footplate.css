.footplate { display: grid; grid-template-columns: 1fr 1.2fr 1.2fr; gap: 0.5rem }

.lever {
  position: relative;
  isolation: isolate;
  display: flex;
  align-items: center;
  gap: 0.5rem;
  height: 3.25rem;
  padding: 0 0.75rem;
  overflow: hidden;
  border: 1px solid var(--gold);
  border-radius: 0.5rem;
  background: #4a3626;
  box-shadow: 0 3px 0 #120b07;
  color: var(--cream);
  touch-action: none;
  user-select: none;
  -webkit-user-select: none;
}

.lever[aria-pressed="true"] { translate: 0 3px; box-shadow: none; border-color: var(--cream) }
.lever:disabled { opacity: 1 }
.lever:disabled kbd { display: none }
.lever-astern { --fill: #5d7a3a }
.lever-brake { --fill: #2569b0 }
.lever-ahead { --fill: #b85c12 }
.level { position: absolute; inset: 0 auto 0 0; z-index: -1; background: var(--fill) }

b { font-family: var(--font-heading); letter-spacing: 0.08em; text-transform: uppercase }
small { margin-left: auto; color: inherit; font-variant-numeric: tabular-nums }
kbd { border: 1px solid #ffffff55; background: none; color: inherit; font-size: 0.9rem }

@media (max-width: 600px) {
  .lever { height: 4rem; flex-direction: column; justify-content: center; gap: 0; padding: 0 }
  small { margin: 0 }
  kbd { display: none }
}

@media (max-height: 480px) {
  .lever { height: 2.75rem }
  .lever:disabled { height: 1.6rem }
}
