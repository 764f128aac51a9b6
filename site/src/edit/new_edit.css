.pair { display: grid; grid-template-columns: 1fr 1fr; gap: .75rem; align-items: end }
.pair input, .pair select { width: 100%; min-width: 0 }
.headline { font-size: 1.3rem }
