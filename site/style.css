@import "stet/look";

@palette { color: #8a5fb0 }

/* It's always dusk here, whatever the device prefers. */
:root:has(.dark), .dark {
  --background: #211829;
  --card: #2e2338;
  --popover: #2e2338;
  --muted: #3b2f47;
  --secondary: #4a3c57;
  --accent: #4a3c57;
  --border: #4a3c57;
  --foreground: #fbf2df;
  --muted-foreground: #c3b3c6;
  --primary: #f2bf4b;
  --primary-foreground: #1e1428;
  --font-heading: "Iowan Old Style", "Palatino Linotype", Palatino, Georgia, serif;
  --radius: 10px;

  --ink: #1e1428;
  --linen: #f3e7d0;
  --sure: #7fd6b0;
  --lucky: #f2bf4b;
  --wrong: #ff9288;
}

main { display: grid; gap: 1rem; max-width: 76rem; margin: 0 auto; padding: 0.9rem 1.25rem 3rem; }
main > * { min-width: 0; }

main > header {
  display: flex;
  flex-wrap: wrap;
  justify-content: space-between;
  align-items: center;
  gap: 0.3rem 1rem;
  scroll-margin-top: 1rem;
}

h1, h2, p { margin: 0; }
h1 { font-size: clamp(1.35rem, 3vw, 2rem); }
h2 { font-size: 1.35rem; }
h2, h3 { font-family: var(--font-heading); }

.panel { position: relative; background: var(--card); border-radius: 14px; }
.panel.padded { padding: clamp(0.9rem, 2vw, 1.4rem); }

/* A warning stays up, so it goes at the top, where it can't cover the main button. */
.toasts:has([data-kind="warning"]) { --toasts-inset: 0.5rem 0.6rem auto auto; }

/* The pen is as large as it can be with its controls still in the window. In a short one, only the
   main button has to fit, and the message goes below it. */
.yard {
  --with-controls: calc((100dvh - 13rem) * 100 / 76);
  --with-button: max(15rem, (100svh - 8.5rem) * 100 / 76);
  display: grid;
  grid-template-columns:
    min(62%, max(30rem, var(--with-controls)), var(--with-button))
    minmax(0, 1fr);
  gap: 1rem 1.25rem;
  align-items: start;
}

@media (max-width: 52rem) {
  main { padding-inline: 0.6rem; gap: 0.6rem; }
  .yard { gap: 0.6rem; }
}

/* The suspects go under the pen. suspects.css has the same condition. */
@media (max-width: 52rem) and (orientation: portrait), (max-width: 34rem) {
  .yard { --portrait: max(9.5svh, 3.5rem); grid-template-columns: minmax(0, 1fr); }
  /* Here the heading and the scores may take three lines. */
  .yard .pen { max-width: max(13rem, (100svh - 10rem) * 100 / 76); margin-inline: auto; }

  /* Given the height, the pen leaves room for every suspect. The heading and the controls take
     14.5rem, and a row takes 3rem more than its portraits if a name has two lines. */
  @media (min-height: 45rem) {
    .yard { --rows: 2; }
    .yard:has(.crowded) { --rows: 3; --portrait: max(7.5svh, 3.5rem); }
    .yard .pen {
      max-width: calc((100svh - 14.5rem - var(--rows) * (var(--portrait) + 3rem)) * 100 / 76);
    }
  }
}
