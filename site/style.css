@import "stet/look";

@palette { color: #2f5d3a; gray: warm }

:root {
  --font-sans: "Iowan Old Style", "Palatino Linotype", Palatino, Georgia, "Liberation Serif", serif;
  --font-heading: var(--font-sans);
  --font-size: 1rem;
  --radius: 5px;
  --paper: #f7f1df;
  --slip: #fffcf2;
  --faded: #665f49;
  --faint: #857d65; /* A letter that isn't in the fern, or a word that can't be chosen. */
  --rule: #ddd3b6;
  --strong-rule: #b9ad8a;
  --highlight: #eef3d8; /* Behind a letter or a word that's picked, or is about to be. */
  --green: #2f5d3a;
  --rust: #9a3f22;
  --gold: #e3c77e;
  --lifted: 0 1px 2px rgb(0 0 0 / 0.4), 0 8px 24px rgb(0 0 0 / 0.3);
}

body { background: #17271f; }

.desk {
  min-height: 100dvh;
  padding: 0 1.25rem 1.25rem;
  --secondary: #e9e0c5;
  --accent: #e9e0c5;
  --popover: var(--slip);
  background: radial-gradient(ellipse at 50% 30%, #2b4535, #17271f 85%);
  font-variant-numeric: lining-nums;
}

.masthead {
  display: flex;
  flex-wrap: wrap;
  align-items: center;
  justify-content: space-between;
  gap: 0 1.5rem;
  max-width: 100rem;
  min-height: 4rem;
  margin: 0 auto;
  color: var(--paper);
}

.masthead h1 { margin: 0; color: inherit; font-size: 1.7rem; font-style: italic; font-weight: 400; }

.masthead [role="tablist"] { margin: 0; border: 0; box-shadow: none; }
.masthead [role="tab"] { color: #c5cdb8; font-size: 1.05rem; }
.masthead [role="tab"]:hover { background: none; color: var(--paper); }
.masthead [role="tab"][aria-selected="true"] { box-shadow: inset 0 -2px var(--gold); color: var(--gold); }
.masthead [role="tab"]:focus-visible { outline-color: var(--gold); }
[role="tabpanel"] { margin: 0; padding: 0; }

.letters { font-weight: 700; letter-spacing: 0.08em; }

.panel {
  display: flex;
  flex-direction: column;
  gap: 1rem;
  overflow-y: auto;
  padding: 1.1rem;
  border-radius: 3px;
  background: var(--paper);
  box-shadow: var(--lifted);
}

.panel > * { flex: none; }
.panel p { margin: 0; }
.panel h2 { margin: 0 0 0.4rem; font-size: 1.05rem; font-weight: 600; letter-spacing: 0; }
.panel h2 small { color: var(--faded); font-size: 0.9rem; font-style: italic; font-weight: 400; }
.panel .aside { margin-top: 0.4rem; color: var(--faded); font-size: 0.9rem; font-style: italic; }

.tally { --row-background: var(--paper); border: 0; border-radius: 0; background: none; }
.tally :is(th, td) { height: auto; padding: 0.2rem 0.3rem; border-color: var(--rule); background: none; font-size: 0.9rem; }

.press { min-height: 2.6rem; font-size: 1.05rem; }

/* A control that gets the focus is scrolled clear of an order's reminder. */
@media (max-width: 66rem) {
  html { scroll-padding-bottom: 5rem; }
  html:has(.reminder .hint) { scroll-padding-bottom: 9rem; }
}

@media (max-width: 44rem) {
  .desk { padding: 0 0.6rem 0.6rem; }
  .masthead { justify-content: center; padding: 0.6rem 0; }
  .masthead h1 { width: 100%; font-size: 1.5rem; text-align: center; }
}
