.chart {
  display: grid;
  grid-template-columns: fit-content(7rem) 1fr fit-content(9rem);
  gap: .55rem .8rem;
  padding: 1rem;
  border-radius: var(--radius);
  background: var(--monitor);
}

.lane { display: grid; grid-column: 1 / -1; grid-template-columns: subgrid; align-items: center }
.name { font-size: .85rem; overflow-wrap: anywhere }
.track { position: relative; height: 16px }
.use { --tone: #e8ecf2 }
.order { --tone: #3c4450 }
hr { grid-column: 1 / -1; margin: 0 }
small { font-variant-numeric: tabular-nums }
