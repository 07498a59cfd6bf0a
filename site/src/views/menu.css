hgroup {
  max-width: 50rem;
  margin-top: clamp(0rem, 4vh, 3rem);
  padding: 1rem clamp(1rem, 4vw, 2.5rem) 1.1rem;
  border: 1px solid var(--gold);
  border-radius: 0.4rem;
  outline: 5px solid #7d201a;
  background: #7d201a;
  box-shadow: 0 10px 30px #0005;
  text-align: center;
}

h1 {
  margin: 0 0 0.4rem;
  color: #f7d98a;
  font: 700 clamp(1.5rem, 5vw, 2.75rem) / 1.1 var(--font-heading);
  letter-spacing: 0.09em;
  text-shadow: 0 2px 0 #3d0d09;
  text-transform: uppercase;
}

hgroup p { margin: 0; color: var(--cream); font-size: clamp(0.875rem, 2vw, 1.05rem); text-wrap: balance }

h2 {
  margin: auto 0 0;
  padding: 0.25rem 1rem;
  border-radius: 1rem;
  background: #24180fd9;
  color: var(--cream);
  font: 700 0.9rem var(--font-heading);
  letter-spacing: 0.14em;
  text-transform: uppercase;
}

ol {
  display: grid;
  grid-auto-columns: minmax(13.5rem, 15rem);
  grid-auto-flow: column;
  gap: 0.6rem;
  max-width: 100%;
  flex: none;
  margin: -0.4rem 0 0;
  padding: 0.6rem 0.4rem;
  overflow-x: auto;
  list-style: none;
}

li { display: grid; margin: 0 }

.line {
  --profile: #b9975c;
  display: grid;
  grid-template-columns: 100%;
  grid-template-rows: auto auto 1fr auto;
  align-items: start;
  gap: 0.4rem;
  height: auto;
  padding: 0.75rem 0.85rem 0.6rem;
  border-radius: 0.4rem;
  background: #f3e8cd;
  box-shadow: 0 4px #9a845c;
  color: #3f3020;
  text-align: left;
  white-space: normal;
  transition: translate 0.15s, background 0.15s;
}

.line:hover, .line:focus-visible { --profile: #a8322a; translate: 0 -4px; background: #fffaec }
.line:focus-visible { outline: 3px solid var(--gold) }

b { font: 700 1.05rem var(--font-heading); letter-spacing: 0.05em; text-transform: uppercase }
b span { margin-right: 0.5rem; color: #a8322a }
.hills { height: 2rem }
.about { font-size: 0.84rem; line-height: 1.35 }
.best { position: relative; display: flex; align-items: center }
.best small { margin-left: auto; color: #5c4c36 }

@media (max-height: 480px) {
  hgroup { margin-top: 0; padding-block: 0.4rem }
  h1 { font-size: 1.4rem }
  hgroup p { font-size: 0.85rem }
  .hills, .about { display: none }
}
