/* A letter that can be picked is a small tile. */
.named {
  display: inline-block;
  width: 1.5rem;
  height: 1.5rem;
  margin: -0.15rem 0;
  border: 1px solid var(--strong-rule);
  border-radius: 45% 3px;
  background: var(--slip);
  line-height: 1;
  text-align: center;
}
.named:hover { border-color: var(--green); background: var(--highlight); }
.named :global(.letters) { letter-spacing: 0; }
