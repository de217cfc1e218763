@import "stet/look";

@palette { color: #ffc53d; gray: cool }

:root {
  --wet-paint: #ffc53d;
  --true-paint: #5eead4;
  --dim-text: #aeb8cc;
  --trim: #07090f;
  background: var(--trim);
}

body { margin: 0; background: var(--trim) }

/* src/rules/frame.stet relies on these least sizes. */
.stage {
  position: relative;
  min-width: 320px;
  height: 100dvh;
  min-height: 620px;
  padding: 0;
  overflow: clip;
  --background: #10141f;
  --card: #10141f;
  --popover: #10141f;
  background: var(--trim);
}

h1, h2 { letter-spacing: -0.01em }
