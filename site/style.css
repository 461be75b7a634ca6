@import "stet/look";

@palette { color: #1f6f5c; gray: warm }

:root {
  --font-heading: "Iowan Old Style", "Palatino Linotype", Palatino, Georgia, serif;
  --font-size: 15px;
  --radius: 10px;
  --sand: #f6ecd9;
  --paper: #fffaf0;
  --edge: #e2d0ae;
  --ink: #3a2a1a;
  --faint-ink: #74604a;
  --blue: #1d87a3;
  --rust: #a8391c;
  --honey: #d98e16;
}

body { background: var(--sand); color: var(--ink); }

/* The colors of ripe dates. */
.hue-gold { --fruit: #f2b62e; }
.hue-amber { --fruit: #d9772a; }
.hue-red { --fruit: #c4352b; }
.hue-plum { --fruit: #7d2f5c; }
.hue-black { --fruit: #33202b; }
