.sheet {
  position: relative;
  grid-area: sheet;
  display: grid;
  grid-template: auto minmax(0, 1fr) auto / minmax(0, 1fr);
  overflow: hidden;
  border-radius: 3px;
  background: var(--paper);
  box-shadow: var(--lifted);
}

footer {
  display: flex;
  flex-wrap: wrap;
  align-items: center;
  justify-content: center;
  gap: 0.25rem 1rem;
  margin: 0 1rem;
  padding: 0.5rem 0 0.7rem;
  border-top: 1px solid var(--rule);
}

.stages { display: flex; flex-wrap: wrap; align-items: center; gap: 2px; }
.stage { width: 1.75rem; height: 1.75rem; border-radius: 50%; text-align: center; }
.stage:hover { background: var(--rule); }
.stage[aria-pressed="true"] { background: var(--green); color: var(--paper); }

.caption { margin: 0 1rem; padding: 0.55rem 0; border-bottom: 1px solid var(--rule); font-style: italic; text-align: center; }
.spelled {
  flex: 0 0 100%;
  min-width: 0;
  margin: 0;
  overflow: hidden;
  font-size: 0.8rem;
  white-space: nowrap;
  text-align: center;
  text-overflow: ellipsis;
}
