.retired { filter: grayscale(1); opacity: .7 }

.edits {
  display: grid;
  gap: .25rem;
  max-height: 10rem;
  margin: 0;
  padding: 0;
  overflow-y: auto;
  list-style: none;
}

.edits li { display: grid; grid-template-columns: 7rem 1fr; gap: .5rem; margin: 0 }
