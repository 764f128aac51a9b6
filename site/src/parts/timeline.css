.monitor {
  overflow-x: auto;
  padding: .6rem 1rem;
  border-radius: var(--radius);
  background: var(--monitor);
  print-color-adjust: exact;
}

.caption {
  display: flex;
  position: sticky;
  left: 0;
  width: fit-content;
  gap: 1rem;
  margin: 0;
  padding-block: .4rem;
  font-size: .85rem;
}

.strip { display: flex; height: 2.6rem }
.strip:last-child, .strip:has(+ .caption + .strip) { margin-bottom: .5rem }

.clip {
  flex-basis: 0;
  border: 0;
  min-width: 0;
  min-height: 0;
  padding: 0;
  overflow: hidden;
  container-type: inline-size;
  /* The gap shrinks with the clip, so that a very short one still shows. */
  clip-path: inset(0 min(1px, 8%) round 4px);
  background: var(--tone);
  color: #0c0e12;
  font-family: var(--mono);
  /* This makes an em as long as the label's longest line, if its letters were square. */
  font-size: calc(var(--letters) * .7rem + 3px);
}
.clip:hover { filter: brightness(1.15) }
.clip span {
  display: block;
  width: max-content;
  margin: auto;
  font: 700 .7rem/1.15 var(--mono);
  white-space: pre;
  text-align: center;
}
/* A monospaced letter is a little under .63 of its size wide. */
@container (width < .63em) {
  .clip span { display: none }
}

svg { display: block; width: 100%; height: 4.5rem }

path {
  fill: var(--tone);
  fill-opacity: .3;
  stroke: var(--monitor);
  stroke-width: .6;
  vector-effect: non-scaling-stroke;
}
