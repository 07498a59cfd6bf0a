.replay { display: flex; align-items: center; gap: 0.5rem; outline: none }
.replay input { flex: 1; min-width: 0; height: 2.25rem; margin: 0; --primary: var(--gold); touch-action: none }
.paces { display: flex }
.paces button { padding-inline: 0.6rem }

button.ghost { color: var(--cream) }
button.ghost:hover { background: #ffffff22 }
button.ghost[aria-pressed="true"] { background: var(--gold); color: #33210f }

.notes, .said { display: grid; justify-items: center; gap: 0.25rem }
.notes { grid-template-columns: 100%; width: 100% }
.said { max-width: 48rem }

/* A long journey may have hundreds. */
.mishaps { display: flex; gap: 0.35rem; max-width: 100%; padding: 3px; overflow-x: auto }

.mishaps button {
  flex: none;
  border-color: var(--gold);
  background: #24180fe6;
  color: var(--cream);
}

.mishaps button[aria-pressed="true"] { border-color: var(--cream); background: #7d201a }

.notes p {
  margin: 0;
  padding: 0.4rem 0.75rem;
  border-radius: 0.5rem;
  background: #fbf3dcee;
  color: #33210f;
  font-size: 0.875rem;
  text-align: center;
  text-wrap: balance;
}

/* The slider needs a phone's whole width. */
@media (max-width: 600px) {
  .replay { flex-wrap: wrap; justify-content: space-between; row-gap: 0 }
  .replay input { flex-basis: 100%; order: -1 }
}

@media (max-height: 480px) {
  .notes p { padding: 0.15rem 0.5rem; font-size: 0.8rem; line-height: 1.25 }
}
