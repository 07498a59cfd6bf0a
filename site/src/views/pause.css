ul {
  display: grid;
  gap: 0.5rem;
  margin: 0;
  padding: 0.8rem 0;
  border-block: 2px groove #f7eedb;
  list-style: none;
  text-align: left;
}

li { margin: 0 }
b { color: #8a2a1c }

div :global(dl.shortcuts) { display: grid; grid-template-columns: 1fr 1fr; gap: 0 2rem; margin: 0; text-align: left }

@media (max-width: 600px), (max-height: 480px) {
  .keys { display: none }
}

@media (max-height: 480px) {
  ul { gap: 0.35rem; padding: 0.5rem 0; font-size: 0.875rem }
}
