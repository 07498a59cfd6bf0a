.save-notice {
  display: flex;
  align-items: center;
  justify-content: space-between;
  padding-left: 0.5rem;
  border-radius: 0.5rem;
  background: #7d201a;
  color: var(--cream);
  text-align: left;
}

p { margin: 0; font-size: 0.8rem; line-height: 1.1; text-wrap: balance }
button.ghost { flex: none; padding-inline: 0.5rem; color: inherit; font-size: 0.875rem; text-decoration: underline }
button.ghost:hover { background: #ffffff22 }

/* In the cab, the header makes room for it beside the map. */
:global(header) > .save-notice { flex: 0 1 14.5rem }
:global(header:has(.save-notice) > .map) { min-width: 3.5rem }

@media (max-width: 600px) {
  :global(header) > .save-notice { flex: 1 1 0; margin-left: 0.4rem }
}

/* Where the figures' row has no room for it, it shares a second with the map. */
@media (max-width: 540px), (max-width: 1000px) and (min-height: 481px) {
  :global(header:has(.save-notice)) { flex-wrap: wrap; justify-content: space-between }
  :global(header:has(.save-notice) > .map) { flex: 1 0 calc(100% - 16.5rem); order: 1 }
  :global(header) > .save-notice { flex: 0 0 14.5rem; order: 2 }
}
