@import "stet/look";

@palette { color: #f2c14e; gray: cool }

:root {
  color-scheme: dark;
  --font-heading: "Iowan Old Style", "Palatino Linotype", Palatino, Georgia, serif;
  --night: #0b1124;
  --grout: #080d1d;
  --gold: #f6ca58;
  --pearl: #f7f3e8;
  --coral: #ff8d78;
  --hairline: #ffffff1f;
}

body { background: var(--night) }
