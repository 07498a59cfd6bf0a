.map { position: relative; flex: 1; min-width: 0; height: 2.75rem }
svg { display: block; width: 100%; height: 100%; fill: var(--profile, #8a7148) }

.dot {
  position: absolute;
  width: 6px;
  height: 6px;
  translate: -50% -100%;
  border-radius: 50%;
  background: var(--cream);
}

.dot.engine { width: 9px; height: 9px; background: var(--taut) }

/* The ghost's engine. It goes round the player's when they're level. */
.ring {
  position: absolute;
  width: 15px;
  height: 15px;
  translate: -50% -12px;
  border: 2px solid var(--ghost);
  border-radius: 50%;
}

.mark { font-family: Arial, sans-serif; line-height: 1; text-shadow: 0 0 1px #000, 0 0 1px #000 }
.mark-snatch { color: var(--taut) }
.mark-run_in { color: var(--touching) }

/* Each cause has its own row, so that neither hides the other. */
.map .mark { position: absolute; translate: -50%; font-size: 1rem }
.map .mark-snatch { top: -4px }
.map .mark-run_in { top: 7px }

.stop {
  position: absolute;
  top: 0;
  bottom: 0;
  padding-left: 0.2rem;
  border-left: 2px solid currentColor;
  color: #ff9784;
  font: 700 0.8rem/1 var(--font-heading);
}

.stop.served { color: #8fd68a }

@media (max-width: 600px), (max-height: 480px) {
  .map { height: 1.9rem }
}

@media (max-width: 600px) {
  .map { flex: 1 0 100%; order: 1 }
}
