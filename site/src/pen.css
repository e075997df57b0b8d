.pen {
  position: relative;
  display: grid;
  overflow: hidden;
  border-radius: 14px 14px 0 0;
  container-type: inline-size;
}

.layer { grid-area: 1 / 1; width: 100%; height: auto; min-width: 0; }

/* The wool that was left stays as a ghost, to show how much was never seen. */
.over #stage { opacity: 0.4; transition: opacity 0.7s; }
#unmasked { position: relative; }
#unmasked, #legend { animation: appear 0.7s; }
@keyframes appear { from { opacity: 0; } }

#legend {
  position: absolute;
  inset: 1.5cqw auto auto 1.5cqw;
  margin: 0;
  padding: 0.4em 0.8em;
  border-radius: 0.6em;
  background: #1e1428b8;
  font-size: clamp(0.65rem, 2cqw, 0.9rem);
  line-height: 1.45;
  list-style: none;
}

li { display: flex; align-items: center; gap: 0.6em; margin: 0; }
li::before { content: ""; width: 0.95em; height: 0.95em; border-radius: 50%; }
.pin::before { background: var(--primary); }
.ring::before { border: 0.2em solid var(--sure); }
.patch::before { border: 1px solid white; border-radius: 0; background: #fff9; }
