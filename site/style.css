@import "stet/look";

@palette { color: #8dffc8; gray: cool }

:root {
  --font-sans: "Iowan Old Style", "Palatino Linotype", Palatino, Georgia, "Liberation Serif", serif;
  --font-heading: var(--font-sans);
  --font-size: 17px;
  --night: #141020;
  --bone: #f7efd9;
  --faded: #c3bad6;
  --glow: #8dffc8;
}

body { margin: 0; background: var(--night); color: var(--bone); }

#stage { position: fixed; inset: 0; width: 100%; height: 100%; touch-action: manipulation; }
