header {
  display: flex;
  flex-wrap: wrap;
  justify-content: space-between;
  align-items: start;
  gap: 0.6rem;
}

.chart {
  --side: 13rem;
  position: relative;
  margin-top: 0.8rem;
  padding-block: 2rem;
  font-size: 0.9rem;
}

ul { margin: 0; padding: 0; list-style: none; }

li {
  display: grid;
  grid-template-columns: var(--side) minmax(0, 1fr) var(--side);
  align-items: center;
  margin: 0;
  padding-block: 0.15rem;
}

.fate { padding-left: 1rem; color: var(--muted-foreground); }

.strand {
  --yarn: #9d8bab;
  height: 9px;
  border-radius: 5px;
  background: repeating-linear-gradient(120deg, #0000 0 5px, #0005 5px 7px) var(--yarn);
}

.strand.rival { --yarn: var(--lucky); }
.strand.culprit { --yarn: var(--sure); }

.marks { position: absolute; inset: 0 var(--side); pointer-events: none; }
.mark { position: absolute; border-left: 2px solid var(--tone); }

.mark span {
  position: absolute;
  left: -1px;
  padding: 0.1rem 0.5rem;
  border-radius: 5px;
  background: var(--tone);
  color: var(--ink);
  font-weight: 700;
  white-space: nowrap;
}

#stop-mark { --tone: var(--foreground); inset-block: 0 1.8rem; }
#decisive-mark { --tone: var(--sure); inset-block: 1.8rem 0; border-left-style: dashed; }
#decisive-mark span { bottom: 0; }

@media (max-width: 52rem) {
  .chart { --side: 0rem; font-size: 0.8rem; }
  li { grid-template-columns: minmax(0, 1fr) auto; }
  .strand { grid-area: 2 / 1 / auto / -1; }
  .who, .fate { z-index: 1; justify-self: start; padding: 0; background: var(--card); }
}
