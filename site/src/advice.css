.hints { margin-top: -0.4rem; border-radius: 3px; outline-offset: 4px; font-size: 0.95rem; scroll-margin: 0.6rem; }
.asking { display: flex; align-items: center; gap: 0.6rem; min-height: 1.6rem; }
.asking small { margin-left: auto; color: var(--faded); font-size: 0.9rem; font-style: italic; }

/* It has room for each line that was asked for, so nothing moves when they arrive. */
.told { box-sizing: content-box; line-height: 1.4; }
.told:has(p) {
  margin-top: 0.4rem;
  padding: 0.45rem 0.7rem;
  border-left: 3px solid var(--gold);
  background: var(--slip);
  box-shadow: 0 1px 4px rgb(70 55 20 / 0.25);
}
.told p { color: var(--faded); }
.told p:last-child { color: inherit; font-weight: 600; }
