.scoreboard {
  display: flex;
  flex-wrap: wrap;
  align-items: center;
  gap: 0.2rem clamp(0.5rem, 1.5vw, 1rem);
  color: var(--muted-foreground);
  font-size: clamp(0.72rem, 1.5vw, 0.9rem);
}

strong {
  color: var(--foreground);
  font: 700 1.5em var(--font-heading);
  font-variant-numeric: lining-nums;
}

#drill { color: var(--primary); font-weight: 700; }

/* It's no taller than the balls, so that a drill leaves the pen as much room as an evening does. */
button { height: 2em; min-height: 0; padding: 0 0.6em; font-size: inherit; }

ol { display: flex; gap: 0.3em; margin: 0; padding: 0; list-style: none; }

li {
  display: grid;
  place-items: center;
  width: 2em;
  height: 2em;
  margin: 0;
  border-radius: 50%;
  background: repeating-linear-gradient(120deg, #0000 0 4px, #0002 4px 5px) var(--yarn);
  color: var(--ink);
}

.sure { --yarn: var(--sure); }
.lucky { --yarn: var(--lucky); }
.wrong { --yarn: var(--wrong); }
.open { border: 1.5px dashed #7d6c8b; background: none; color: inherit; }

#nightfall {
  position: absolute;
  top: 0.8em;
  right: 0.8em;
  padding: 0.6em 0.9em;
  border-radius: 0.7em;
  outline: 1.5px dashed var(--ink);
  outline-offset: -5px;
  background: var(--primary);
  color: var(--ink);
  font-size: clamp(0.6rem, 1.1vw, 0.9rem);
  font-weight: 700;
  text-align: center;
  rotate: 4deg;
}

#nightfall strong { display: block; color: inherit; font-size: 2.4em; line-height: 1; }
#nightfall.drill strong { font-size: 1.6em; }
