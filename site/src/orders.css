header { display: flex; align-items: center; justify-content: space-between; margin: -0.3rem -0.4rem; }
header > h2:not(:first-child) { margin: 0; outline: none; font-size: 1.2rem; }

blockquote {
  margin: 0;
  padding: 0.75rem 0.9rem;
  border: 0;
  background: var(--slip);
  box-shadow: 0 1px 4px rgb(70 55 20 / 0.25);
  color: inherit;
  font-style: italic;
  line-height: 1.35;
  rotate: -0.8deg;
}
cite { display: block; margin-top: 0.3rem; color: var(--faded); font-size: 0.9rem; font-style: normal; text-align: right; }

.wishes { display: grid; gap: 0.55rem; margin: -0.3rem 0 0; padding: 0; list-style: none; }
.wishes li { display: grid; grid-template-columns: auto 1fr; gap: 0 0.6rem; margin: 0; line-height: 1.25; }
.wishes small { color: var(--rust); font-size: 0.9rem; font-style: italic; }
.wishes .met small { color: var(--green); }

.mark {
  grid-row: span 2;
  display: grid;
  place-items: center;
  width: 1.6rem;
  height: 1.6rem;
  margin-top: 0.2rem;
  border: 1px solid;
  border-radius: 50%;
  color: var(--rust);
  transition: background 0.3s;
}
.met .mark { border-color: var(--green); background: var(--green); color: var(--paper); }

.stamp {
  display: inline-block;
  padding: 0 0.3rem;
  border: 1.5px solid;
  border-radius: 3px;
  color: var(--rust);
  font-size: 0.7rem;
  letter-spacing: 0.1em;
  text-transform: uppercase;
  vertical-align: 0.15em;
  rotate: -6deg;
}

.reminder { display: none; }
.reminder i { display: block; color: var(--rust); }
.reminder > :last-child { flex: none; }
.reminder > :is(span, b):not(:last-child) { flex: 1; }
.hint { width: 100%; margin: 0.2rem 0 0.3rem; padding-left: 0.5rem; border-left: 3px solid var(--gold); line-height: 1.45; }
.hint span { display: inline-block; }

@media (max-width: 66rem) {
  .press { display: none; }
  .reminder {
    position: sticky;
    bottom: 0;
    z-index: 2;
    display: flex;
    flex-wrap: wrap;
    align-items: center;
    justify-content: space-between;
    gap: 0 1rem;
    min-height: 3.3rem;
    margin-top: 0.6rem;
    padding: 0.3rem 0.9rem;
    border-radius: var(--radius) var(--radius) 0 0;
    background: var(--slip);
    box-shadow: var(--lifted);
    font-size: 0.92rem;
    line-height: 1.2;
  }
}
