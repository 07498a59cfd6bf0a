.save-notice {
  display: flex;
  align-items: center;
  justify-content: space-between;
  padding-left: 0.5rem;
  border-radius: 0.5rem;
  background: #7d201a;
  color: var(--cream);
  text-align: left;
}

p { margin: 0; font-size: 0.8rem; line-height: 1.1; text-wrap: balance }
button.ghost { flex: none; padding-inline: 0.5rem; color: inherit; font-size: 0.875rem; text-decoration: underline }
button.ghost:hover { background: #ffffff22 }
