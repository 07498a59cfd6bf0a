.gauge { display: flex; align-items: center; gap: 0.75rem }
svg { flex: 1; min-width: 0; max-height: 3.25rem }

.car rect { fill: #4a3626; stroke: #8a7148 }
.car.wanted rect { fill: #a8322a; stroke: var(--cream); stroke-width: 2 }
.car rect.hurt { animation: flash 0.7s ease-out }
.engine { fill: var(--gold) }

@keyframes flash { from { fill: #ff5c8a } }

text { fill: var(--cream); text-anchor: middle }
.number { font: 700 17px var(--font-heading) }
.load { font-size: 9.5px }

.link path { fill: none; stroke: currentColor; stroke-width: 3; stroke-dasharray: 5 1.5 }
.link.taut path { stroke-width: 7 }
.link rect { fill: currentColor }

.taut { color: var(--taut) }
.slack { color: #c9bda6 }
.touching { color: var(--touching) }
.parted { color: #ff6b57 }

.key { margin: 0; padding: 0; list-style: none; font-size: 0.72rem; line-height: 1.35 }
.key li { margin: 0 }

.key li::before {
  content: "";
  display: inline-block;
  width: 0.8rem;
  height: 0.3rem;
  margin: 0 0.35rem 0.1rem 0;
  background: currentColor;
}

@media (max-height: 480px) {
  svg { max-height: 2rem }
  .key { display: none }
}

/* On a phone there's room only for the numbers. */
@media (max-width: 600px) {
  .load { display: none }
  .number { font-size: 22px; letter-spacing: -1px; translate: 0 10px }
}
