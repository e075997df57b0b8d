figure { width: 100%; max-width: 32rem; margin: 0 auto; }
.map { position: relative; container-type: inline-size; }
.body { display: block; width: 100%; height: auto; }

.part-label {
  position: absolute;
  translate: -50% -50%;
  color: var(--muted-foreground);
  font-size: clamp(0.7rem, 2.7cqw, 0.9rem);
  white-space: nowrap;
}

strong { color: var(--foreground); }

figcaption {
  display: flex;
  justify-content: center;
  align-items: center;
  gap: 0.6rem;
  margin-top: 0.8rem;
  color: var(--muted-foreground);
  font-size: 0.8rem;
}

.ramp {
  width: 7rem;
  height: 0.6rem;
  border-radius: 0.3rem;
  background: linear-gradient(to right, rgb(90 60 130), rgb(250 200 70));
}
