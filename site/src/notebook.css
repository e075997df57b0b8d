.spread {
  display: grid;
  grid-template-columns: repeat(2, minmax(0, 1fr));
  gap: 1rem 2rem;
  align-items: center;
  margin-top: 0.8rem;
}

.spread :global(tr) { --background: var(--card); --row-background: var(--card); }
.spread :global(td) { height: auto; padding-block: 0.4rem; }

/* A drill's cell has no room for padding, and cuts off what doesn't fit. */
.spread :global(td:has(button)) { padding-inline: 0.1rem; }
.spread :global(td button) { width: 100%; padding-inline: 0; outline-offset: -2px; }

.note {
  min-height: 2.6rem;
  margin-block: 0.7rem 0.3rem;
  color: var(--muted-foreground);
  font-size: 0.85rem;
}

#blind-spot { margin-block: 0.7rem 0.3rem; font-weight: 700; }

footer {
  display: flex;
  flex-wrap: wrap;
  justify-content: space-between;
  align-items: center;
  gap: 0.5rem;
  margin-top: 1rem;
  padding-top: 1rem;
  border-top: 1.5px dashed var(--border);
}

@media (max-width: 52rem) {
  .spread { grid-template-columns: minmax(0, 1fr); }
}

@media (max-width: 25rem) {
  .spread :global(:is(th, td)) { padding-inline: 0.1rem; font-size: 0.8rem; }
  .spread :global([role="tablist"]) { gap: 0.7rem; }
  .spread :global([role="tab"]) { padding-inline: 0; font-size: 0.8rem; }
}
