/* Beside the pen, the lineup takes the pen's height and never adds to it. */
.suspects {
  display: grid;
  grid-template-rows: auto minmax(0, 1fr);
  gap: 0.6rem;
  align-self: stretch;
  contain: size;
}

header p { font-size: 0.9rem; }

ul {
  display: grid;
  grid-template: repeat(3, minmax(0, 1fr)) / repeat(2, minmax(0, 1fr));
  gap: 0.6rem;
  margin: 0;
  padding: 0;
  list-style: none;
}

ul.crowded { grid-template-columns: repeat(3, minmax(0, 1fr)); }
li { margin: 0; }

button {
  position: relative;
  display: grid;
  grid-template: minmax(0, 1fr) auto / minmax(0, 1fr);
  gap: 0.15rem;
  width: 100%;
  height: 100%;
  padding: 0.45rem;
  border-radius: 12px;
  background: var(--linen);
  color: var(--ink);
  text-align: center;
  white-space: normal;
  opacity: 1;
  transition: background 0.15s, box-shadow 0.15s;
}

button::after {
  content: "";
  position: absolute;
  inset: 4px;
  border: 1.5px dashed #cbb796;
  border-radius: 9px;
}

button:enabled:hover { background: #ffe9b0; }
button:focus-visible { outline: 3px solid white; outline-offset: 3px; }
.waiting button { box-shadow: 0 0 0 2px var(--primary); }
.compared::after { border: 2px solid var(--ink); }

.portrait { width: 100%; height: 100%; object-fit: contain; }
.name { font: 700 1rem/1.1 var(--font-heading); padding-bottom: 0.15rem; }
.crowded .name { display: grid; place-items: center; min-height: 2.4em; font-size: 0.92rem; }

kbd {
  position: absolute;
  top: 0.55rem;
  right: 0.55rem;
  border: 0;
  background: #1e142814;
  color: #5f556d;
}

.stamp {
  position: absolute;
  z-index: 1;
  top: -0.3rem;
  left: -0.2rem;
  padding: 0.1rem 0.5rem;
  border-radius: 5px;
  font-size: 0.8rem;
  font-weight: 700;
  rotate: -4deg;
  box-shadow: 0 1px 4px #0006;
}

.culprit { background: var(--sure); }
.mistaken { background: var(--wrong); }
.rival { background: var(--lucky); }

@media (hover: none) {
  kbd { display: none; }
}

@media (max-width: 52rem), (max-height: 30rem) {
  .suspects { grid-template-rows: minmax(0, 1fr) auto; }
  header { order: 1; text-align: center; }
  h2 { display: none; }
  kbd { top: 0.3rem; right: 0.3rem; }
  ul { gap: 0.45rem; }
  .name, .crowded .name { font-size: 0.78rem; }
}

/* The lineup is under the pen. */
@media (max-width: 52rem) and (orientation: portrait), (max-width: 34rem) {
  .suspects { contain: none; }
  ul { grid-template: none / repeat(3, minmax(0, 1fr)); }
  /* Each pair of lookalikes stays together, in a column. */
  ul:not(.crowded) { grid-template-rows: 1fr 1fr; grid-auto-flow: column; }
  button { padding-block: 0.3rem; }
  .portrait { height: auto; max-height: var(--portrait); }
  .crowded .name { min-height: 0; }
}
