.panel { width: min(42rem, 100vw); max-width: 100vw }
.sections { gap: 1.5rem }
h2 { font-size: 1.5rem; overflow-wrap: anywhere }
.verdict { font-size: 1.05rem }

.history { display: grid; gap: .35rem; padding: 0; margin: 0; list-style: none }
.history li { display: grid; grid-template-columns: 6.5rem 1fr; gap: .5rem; margin: 0 }
.milestone { font-weight: 600 }
