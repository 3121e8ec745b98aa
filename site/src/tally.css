.share { display: flex; align-items: center; gap: 0.4rem; min-width: 6.5rem; white-space: nowrap; }
.bar { min-width: 2px; height: 0.55rem; border-radius: 0 1rem 0 1rem; transition: width 0.4s; }
