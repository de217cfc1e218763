/* src/rules/frame.stet relies on this height. */
.visor {
  position: absolute;
  inset: 0 0 auto;
  height: 44px;
  padding: 0 4px 0 16px;
  display: flex;
  align-items: center;
  gap: 12px;
  background: var(--trim);
  border-bottom: 1.5px solid #ffbe5a29;
}

/* Where something else needs the title's room, a rule below defines --if-title-hidden as nothing,
   which leaves the title to screen readers. While it's undefined, its two lines here do nothing. */
h1 {
  position: var(--if-title-hidden) absolute;
  clip-path: var(--if-title-hidden) inset(50%);
  margin: 0 auto 0 0;
  color: var(--wet-paint);
  font-size: 14px;
  font-style: italic;
  font-weight: 800;
  letter-spacing: 0.08em;
  text-transform: uppercase;
  white-space: nowrap;
}

.scroll-hint { display: none; margin: 0 auto 0 0; color: var(--wet-paint); font-size: 13px; line-height: 1.15 }
.whereabouts { margin: 0; color: var(--dim-text); font-size: 14px; line-height: 1.15; text-align: right }
.lost { margin: 0 auto 0 0; color: #ff9d8a; font-size: 15px; font-weight: 600; line-height: 1.15 }
.lost + .whereabouts { flex: none }
button { flex: none }

/* A button for a finger is as high as the visor, border and all. */
@media (pointer: coarse) {
  button { align-self: start }
}

@media (width < 720px) {
  .visor { gap: 4px; padding-left: 10px }
  .captioned { flex-direction: column; gap: 2px; min-width: 44px; height: 42px; padding: 0 2px; font-size: 10px; line-height: 1 }
  h1 { width: 7.6em; flex: none; font-size: 11px; line-height: 1.15; white-space: normal }
  .whereabouts, .lost, .scroll-hint:has(+ .lost) { font-size: 12px }
  .visor:has(.lost) { --if-title-hidden: ; }
}

/* On an old road, a phone needs the title's room for a longer name, or for Back. */
@media (width < 420px) {
  .on-old-road { --if-title-hidden: ; }
  .on-old-road .whereabouts { margin-left: auto }
}

/* The visor is all that every short window shows, so the hint goes there, in the title's place. */
@media (height < 540px) {
  .visor { --if-title-hidden: ; }
  .scroll-hint { display: block }
}

@media (orientation: portrait), (width < 480px), (pointer: fine) {
  .sideways { display: none }
}
