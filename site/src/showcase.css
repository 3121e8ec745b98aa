.showcase {
  --plate-height: min(100dvh - 3rem, 52rem, (100vw - 24rem) * 76 / 60);
  display: flex;
  flex-direction: row;
  gap: 0;
  width: fit-content;
  max-width: none;
  max-height: calc(100dvh - 2rem);
  padding: 0;
  border: 0;
  border-radius: 3px;
  background: var(--paper);
}
.showcase::backdrop { background: rgb(10 20 14 / 0.8); }

canvas { flex: none; outline: none; margin: 0; height: var(--plate-height); max-width: none; aspect-ratio: 60 / 76; animation: dry 1.6s ease-out; }
@keyframes dry { from { filter: saturate(2.2) hue-rotate(18deg) blur(1.5px); } }
@media (prefers-reduced-motion: reduce) { canvas { animation: none; } }

.notes {
  display: flex;
  flex-direction: column;
  gap: 0.9rem;
  width: 21rem;
  max-height: var(--plate-height);
  margin: 0;
  overflow-y: auto;
  padding: 1.25rem;
}
header { display: flex; align-items: start; justify-content: space-between; gap: 0.5rem; }
h2 { margin: 0; font-size: 1.5rem; font-style: italic; font-weight: 400; line-height: 1.15; }
ul { margin: 0; padding: 0; color: var(--faded); list-style: none; }
li { margin: 0; }
/* The tally scrolls to keep the buttons in view, until it's this short. Then the notes scroll too. */
.notes > :global(.tally) { min-height: 6rem; }
.actions { display: grid; gap: 0.5rem; margin-top: auto; }
.pair { display: flex; flex-wrap: wrap; gap: 0.5rem; }
.pair button { flex: 1; }

/* Notices keep to the left of the notes, where there are no buttons. */
.showcase :global(.toasts) {
  --toasts-inset: auto auto 1rem 1rem;
  max-width: calc(50% + var(--plate-height) * 30 / 76 - 12rem);
  overflow-y: auto;
}

@media (max-width: 46rem) {
  .showcase { flex-direction: column; width: calc(100vw - 1.5rem); }
  canvas { width: 100%; height: auto; }
  .notes { flex: none; width: auto; max-height: none; }

  /* Here the specimen ends above them, and they scroll rather than leave it no room. */
  .showcase:has(:global(.toast)) { bottom: calc(var(--notices-height) + 0.5rem); max-height: calc(100dvh - 2.5rem - var(--notices-height)); }
  /* The widget sets a max-height in its style attribute, which only !important outranks. */
  .showcase :global(.toasts) { --toasts-inset: initial; max-width: calc(100vw - 2rem); max-height: calc(100dvh - 9rem) !important; }
}
