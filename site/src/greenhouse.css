.tools { display: grid; grid-template-columns: 1fr 1fr; gap: 0.4rem; }
.tools button:first-child { grid-column: span 2; }
label { font-size: 1rem; }
