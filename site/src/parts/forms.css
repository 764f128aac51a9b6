.range-fields {
  display: grid;
  grid-template-columns: 1fr 1fr 5.5rem;
  gap: .75rem;
  align-items: end;
}

.range-fields input { min-width: 0; width: 100% }
output { padding-block: .4rem }
