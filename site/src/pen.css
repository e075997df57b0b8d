.pen { display: grid; overflow: hidden; border-radius: 14px 14px 0 0; }
canvas { grid-area: 1 / 1; width: 100%; height: auto; min-width: 0; }
