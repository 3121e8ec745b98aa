.bench {
  display: grid;
  grid-template: "brief sheet words" minmax(0, 1fr) / 19rem minmax(0, 1fr) 20rem;
  gap: 1rem;
  max-width: 100rem;
  height: max(100dvh - 5.25rem, 30rem);
  margin: 0 auto;
}

.brief { grid-area: brief; }
.words { grid-area: words; }

.panel .how {
  margin-top: auto;
  padding-top: 0.7rem;
  border-top: 1px solid var(--rule);
  color: var(--faded);
  font-size: 0.88rem;
  line-height: 1.35;
}

@media (max-width: 66rem) {
  .bench { grid-template: "brief sheet" "words sheet" 1fr / 20rem minmax(0, 1fr); height: auto; }
  .bench > :global(.sheet) { position: sticky; top: 0.5rem; height: min(100dvh - 9rem, 90vw); min-height: 20rem; }
}

@media (max-width: 44rem) {
  .bench { grid-template: "brief" "sheet" "words" / minmax(0, 1fr); gap: 0.6rem; }
  .bench > :global(.sheet) { position: relative; top: 0; height: 26rem; }
  .panel { gap: 0.75rem; }
}

/* On the narrowest phones, the longest words need some of the margin. */
@media (max-width: 22rem) {
  .panel { padding-inline: 0.7rem; }
}
