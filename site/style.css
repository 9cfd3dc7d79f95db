@import "stet/look";

@palette { color: #5b45b0; gray: warm }

:root {
  --ink: #38263b;
  --night: #2a1f45;
  --dusk: #3b2d5e;
  --moonlight: #e4dbf7;
  --paper: #fdf6e3;
  --paper-shade: #f3e7c8;
  --paper-edge: #d9c7a0;
  --gold: #ffcf3f;
  --grass: #a6d47c;
  --pass: #1f7a4d;
  --fail: #b8322a;
  --radius: 0.7rem;
  --font-heading: "Iowan Old Style", "Palatino Linotype", Palatino, Georgia, serif;
}

body {
  color: var(--ink);
  background: radial-gradient(90rem 40rem at 70% 0, #46346f, transparent) no-repeat var(--night);
}
