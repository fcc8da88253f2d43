@import "stet/look";

@palette { color: #f2c14e; gray: cool }

:root {
  color-scheme: dark;
  --font-heading: "Iowan Old Style", "Palatino Linotype", Palatino, Georgia, serif;
  --night: #0b1124;
  --dusk: #17234a;
  --grout: #080d1d;
  --gold: #f6ca58;
  --pearl: #f7f3e8;
  --mist: #a3b0d0;
  --coral: #ff7a66;
  --rose: #ff8fe0;
  --glass: #ffffff0a;
  --hairline: #ffffff1f;
  background: var(--night);
}

body { min-height: 100dvh; background: radial-gradient(circle at 62% 45%, var(--dusk), var(--night) 70%) }

button:not(.primary, .ghost) { background: var(--glass) }
button:not(.primary):enabled:hover { background: var(--hairline) }
