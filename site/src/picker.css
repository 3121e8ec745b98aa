.chosen { display: grid; grid-template-columns: 1fr 1fr; gap: 0.3rem; margin: 0; padding: 0; list-style: none; outline: none; }
.chosen li {
  display: flex;
  align-items: center;
  gap: 0.1rem;
  height: 2rem;
  margin: 0;
  padding-left: 0.5rem;
  border: 1px solid var(--rule);
  border-radius: 1rem;
  background: var(--slip);
  font-size: 0.82rem;
  white-space: nowrap;
}
.chosen .vacant { border: 1px dashed var(--strong-rule); background: none; }
.chosen .idle > :global(span) { opacity: 0.5; text-decoration: line-through; }
.chosen button { display: grid; place-items: center; width: 1.5rem; height: 100%; margin-left: auto; color: var(--faded); }
.chosen button:hover { color: var(--rust); }
/* Words are set close, so that seven letters fit on a narrow phone, in a wide typeface too. */
.chosen :global(.letters) { letter-spacing: 0.01em; }
.choice :global(.letters) { letter-spacing: 0.03em; }
.arrow { color: var(--faded); }

.tiles { display: grid; grid-template-columns: repeat(9, 1fr); gap: 3px; }
.choices { display: grid; grid-template-columns: repeat(3, 1fr); gap: 0.3rem; }

.tile, .choice {
  border: 1px solid var(--rule);
  background: var(--slip);
  text-align: center;
}

/* A letter that has a word is round, like its tag on the fern, and the others are leaf-shaped. */
.tile { aspect-ratio: 1; border-radius: 45% 3px; }
.tile.absent { border-color: transparent; background: none; }
/* Letters sets each letter's color in its style attribute, which only !important outranks. */
.tile.absent :global(span) { color: var(--faint) !important; font-weight: 400; }
.tile.has-word { border-radius: 50%; }
.choice { height: 2.3rem; border-radius: var(--radius); font-size: 0.9rem; }
.choice:disabled { opacity: 0.45; }
.tile:hover, .choice:enabled:hover { border-color: var(--green); }
.tile[aria-pressed="true"], .choice[aria-pressed="true"] {
  border-color: var(--green);
  background: var(--highlight);
  box-shadow: inset 0 0 0 1px var(--green);
}

.ways :global([role="tablist"]) { gap: 1.2rem; margin: -0.4rem 0 0.6rem; box-shadow: inset 0 -1px var(--rule); }
.ways :global([role="tab"]) { margin: 0; padding-inline: 0; color: var(--faded); font-size: 1.05rem; font-weight: 600; }
.ways :global([role="tab"]:hover) { background: none; color: var(--green); }
.ways :global([role="tab"][aria-selected="true"]) { box-shadow: inset 0 -2px var(--green); color: inherit; }
.way > section { margin-top: 1rem; }

#your-words { scroll-margin-top: 1.1rem; }
#sprouts { scroll-margin-bottom: 0.6rem; }
#sprouts-title { outline: none; }
/* When the finder's heading is scrolled into view, its first words come too. */
#finds { outline: none; scroll-margin-bottom: 7rem; }
.finds h3 { margin: 0.7rem 0 0.3rem; color: var(--faded); font-size: 0.9rem; font-weight: 600; letter-spacing: 0; }
/* As with the tiles, what isn't in the fern has no slip of its own. */
.far .choice:not([aria-pressed="true"]) { border-style: dashed; background: none; }
.far .choice :global(span) { font-weight: 400; }
/* A word that can't be chosen now is still worth reading, so it loses its colors and doesn't fade. */
.finds .choice:disabled { opacity: 1; }
/* As on a tile, !important is to outrank each letter's own color. */
.finds .choice:disabled :global(span) { color: var(--faint) !important; }
.near .choice:disabled { background: #faf6e8; }

/* With larger text, a phone is narrower than 20rem, and has room for fewer columns. */
@media (width < 20rem) {
  .chosen { grid-template-columns: 1fr; }
  .tiles { grid-template-columns: repeat(auto-fill, minmax(1.7rem, 1fr)); }
  .choices { grid-template-columns: repeat(auto-fill, minmax(5.5rem, 1fr)); }
  .ways :global([role="tab"]) { flex: 0 1 auto; line-height: 1.1; white-space: normal; }
}
