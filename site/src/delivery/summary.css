h2 { font-size: 1.3rem }
.added { max-height: 6rem; margin: 0; overflow-y: auto; overflow-wrap: anywhere }
ul { margin: 0; padding: .3rem 0; list-style: none }
li { margin: 0 }
li .badge { white-space: normal }
.still-rejected { border-inline-start: 3px solid var(--warning) }
.still-rejected ul { max-height: 10rem; overflow-y: auto; overflow-wrap: anywhere }
