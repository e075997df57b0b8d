.controls {
  --tone: var(--foreground);
  display: grid;
  grid-template-columns: 5.4rem minmax(0, 1fr) 10.5rem;
  gap: 0.4rem 0.9rem;
  align-items: center;
  min-height: 7.25rem;
  padding: 0.6rem 1rem;
}

.sure { --tone: var(--sure); }
.lucky { --tone: var(--lucky); }
.wrong { --tone: var(--wrong); }

p { color: var(--muted-foreground); font-size: 0.9rem; line-height: 1.35; }
h2 { font-size: 1.25rem; line-height: 1.15; margin-bottom: 0.2rem; }
em { color: var(--tone); }

#stake { text-align: center; font-size: 0.8rem; }

#stake strong {
  display: block;
  color: var(--tone);
  font: 700 2.4rem/1 var(--font-heading);
  font-variant-numeric: lining-nums tabular-nums;
}

#advance {
  flex-direction: column;
  gap: 0;
  height: 3.6rem;
  background: var(--primary);
  font-size: 1.05rem;
  font-weight: 700;
  touch-action: manipulation;
}

#advance:hover { background: #ffd36b; }

#advance[aria-disabled="true"] {
  border: 1.5px dashed var(--primary);
  background: none;
  color: var(--primary);
  opacity: 1;
}

#back { margin-top: 0.3rem; border-color: var(--primary); color: var(--primary); }

small { color: inherit; font-size: 0.72rem; font-weight: 400; }

@media (hover: none) {
  small { display: none; }
}

@media (max-width: 68rem), (max-height: 42rem) {
  .controls { grid-template-columns: 5.4rem minmax(0, 1fr); }
  #message { grid-area: 2 / 1 / auto / -1; min-height: 4.1rem; }
  #stake strong { font-size: 2rem; }
  #advance { height: 3rem; }
}

@media (max-height: 22rem) {
  .controls { column-gap: 0.4rem; padding-inline: 0.5rem; }
}
