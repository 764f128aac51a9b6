.pile {
  display: grid;
  gap: .4rem;
  margin: .5rem 0 0;
  padding: 0 0 0 1rem;
  border-top: none;
  border-inline-start: 3px solid var(--tone);
}

h2 { font-size: 1.05rem }
ul { margin: 0; padding: 0; list-style: none }
.row { gap: .4rem 1.2rem }

li {
  display: grid;
  grid-template-columns: 10.5rem 1fr 11rem;
  gap: .4rem 1rem;
  margin: 0;
  padding-block: .65rem;
}

li + li { border-top: 1px solid var(--border) }
li > div { display: grid; align-content: start; justify-items: start; overflow-wrap: anywhere }
.result { gap: .35rem; padding-top: .45rem }
.result :global(.frame-bar) { width: 100% }

@media (max-width: 44rem) {
  li { grid-template-columns: 1fr }
}
