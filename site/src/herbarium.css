.herbarium { max-width: 100rem; margin: 0 auto; color: var(--paper); }
.summary { margin: 0.5rem 0 1.5rem; font-size: 1.1rem; text-align: center; }

ul {
  display: grid;
  grid-template-columns: repeat(auto-fit, min(15rem, 50% - 0.75rem));
  justify-content: center;
  gap: 1.5rem;
  margin: 0;
  padding: 0;
  outline: none;
  list-style: none;
}
li { margin: 0; }
button { display: grid; gap: 0.6rem; width: 100%; color: inherit; line-height: 1.2; text-align: center; white-space: normal; }
button:focus-visible { outline-color: var(--gold); }

canvas { width: 100%; aspect-ratio: 60 / 76; background: var(--paper); box-shadow: var(--lifted); rotate: -0.7deg; transition: rotate 0.2s, scale 0.2s; }
li:nth-child(even) canvas { rotate: 0.8deg; }
li button:hover canvas { rotate: 0deg; scale: 1.03; }
