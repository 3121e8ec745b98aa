.drawing { position: relative; }
canvas { position: absolute; inset: 0; width: 100%; height: 100%; outline-offset: -3px; touch-action: pan-y; }
.zoomed canvas { cursor: grab; touch-action: none; }

.power {
  position: absolute;
  bottom: 0.6rem;
  left: 1rem;
  padding: 0 0.5rem;
  border-radius: 1rem;
  background: var(--paper);
  font-style: italic;
}
