.tools { display: grid; grid-template-columns: 1fr 1fr; gap: 0.4rem; }
.tools button:first-child { grid-column: span 2; }
label { font-size: 1rem; }

/* With larger text on a phone, the buttons may not fit side by side. */
@media (width < 20rem) {
  .tools { display: flex; flex-wrap: wrap; }
  .tools button { flex: auto; }
}
