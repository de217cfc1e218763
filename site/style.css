@import "stet/look";

@palette { color: #ffc53d; gray: cool }

:root {
  --wet-paint: #ffc53d;
  --true-paint: #5eead4;
  --trim: #07090f;
  background: var(--trim);
}

body { margin: 0; background: var(--trim) }

/* src/rules/frame.stet relies on these least sizes. */
.stage {
  position: relative;
  min-width: 320px;
  height: 100dvh;
  min-height: 620px;
  padding: 0;
  overflow: clip;
  --background: #10141f;
  --card: #10141f;
  --popover: #10141f;
  background: var(--trim);
}

h1, h2 { letter-spacing: -0.01em }

.visor {
  position: absolute;
  inset: 0 0 auto;
  height: 44px;
  padding: 0 4px 0 16px;
  display: flex;
  align-items: center;
  gap: 12px;
  background: var(--trim);
  border-bottom: 1.5px solid #ffbe5a29;
}

.visor h1 {
  margin: 0 auto 0 0;
  color: var(--wet-paint);
  font-size: 14px;
  font-style: italic;
  font-weight: 800;
  letter-spacing: 0.08em;
  text-transform: uppercase;
  white-space: nowrap;
}

.cramped { display: none; margin: 0 auto 0 0; color: var(--wet-paint); font-size: 13px; line-height: 1.15 }
.whereabouts { margin: 0; color: #aeb8cc; font-size: 14px; line-height: 1.15; text-align: right }
.lost { margin: 0 auto 0 0; color: #ff9d8a; font-size: 15px; font-weight: 600; line-height: 1.15 }
.lost + .whereabouts { flex: none }
.visor button { flex: none }

/* A button for a finger is as high as the visor, border and all. */
@media (pointer: coarse) {
  .visor button { align-self: start }
}

@media (width < 720px) {
  .visor { gap: 4px; padding-left: 10px }
  .visor .captioned { flex-direction: column; gap: 2px; min-width: 44px; height: 42px; padding: 0 2px; font-size: 10px; line-height: 1 }
  .visor h1 { width: 7.6em; flex: none; font-size: 11px; line-height: 1.15; white-space: normal }
  .whereabouts, .lost, .cramped:has(+ .lost) { font-size: 12px }
  .visor:has(.lost) h1 { position: absolute; clip-path: inset(50%) }
}

/* On an old road, a phone needs the title's room for a longer name, or for Back. */
@media (width < 420px) {
  .crowded h1 { position: absolute; clip-path: inset(50%) }
  .crowded .whereabouts { margin-left: auto }
}

/* The visor is all that every short window shows, so the hint goes there, in the title's place. */
@media (height < 540px) {
  .cramped { display: block }
  .visor h1 { position: absolute; clip-path: inset(50%) }
}

@media (orientation: portrait), (width < 480px), (pointer: fine) {
  .sideways { display: none }
}

.help h2 { outline: none }
.help p { margin-block: 0.7em; color: inherit }
