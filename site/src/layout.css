/* On a tablet, the top bar has no room for the links' icons. */
@media (48rem < width < 58rem) {
  nav :global(svg) { display: none }
}
