.desk { display: grid; grid-template-columns: 20rem minmax(0, 1fr); gap: 2rem; align-items: start }
.fields { position: sticky; top: 4.5rem; --code-min-height: 20rem; --code-max-height: 55vh }
.pair { display: grid; grid-template-columns: 1fr 1fr; gap: .75rem; align-items: end }
.pair input, .pair select { width: 100%; min-width: 0 }
.results { gap: 1.25rem }
.headline { font-size: 1.3rem }

@media (max-width: 66rem) {
  .desk { grid-template-columns: minmax(0, 1fr) }
  .fields { position: static; --code-min-height: 9rem; --code-max-height: 14rem }
}
