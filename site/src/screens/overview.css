.invitation {
  padding: .6rem .6rem .6rem 1rem;
  border: 1px solid color-mix(in srgb, var(--ring) 40%, transparent);
  border-radius: var(--radius);
  background: var(--selected);
}

.invitation button:last-child { background: #f2b53f; color: #16191e }
