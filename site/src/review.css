/* src/draw/crane.stet keeps the road clear of this panel. */
.review {
  position: absolute;
  inset: auto 16px 16px;
  max-width: 56rem;
  margin-inline: auto;
  padding: 18px 22px;
  display: grid;
  grid-template: "verdict figures" "crane next" / 1fr auto;
  align-items: center;
  gap: 12px 28px;
  border: 1px solid #ffffff1a;
  border-radius: 14px;
  background: #0b0e17ee;
  outline: none;
  animation: appear 350ms ease-out;
}

@keyframes appear { from { opacity: 0; translate: 0 16px } }
@media (prefers-reduced-motion: reduce) { .review { animation: none } }

.verdict { grid-area: verdict }
h2 { margin: 0 0 4px; font-size: 23px; line-height: 1.2 }
p { margin: 0; color: var(--dim-text); font-size: 15px; line-height: 1.35 }

/* Smaller type makes room for a note, in the same space. */
.noted h2 { font-size: 17px }
.noted p { font-size: 13.5px }
.note { color: var(--true-paint) }
.dropped .note { color: #ff9d8a }

@media (width < 360px) {
  .noted p { font-size: 12px }
}

/* A steeper hill's note is longer, and takes two lines on most phones. */
@media (width < 480px) {
  .steepened p { font-size: 12px }
}

.review :global(.figures) { grid-area: figures }

.crane { grid-area: crane; display: flex; align-items: center; gap: 10px; max-width: 24rem }
.crane span { color: var(--dim-text); font-size: 13px }
.crane input { flex: 1; min-width: 0; width: 100% }

.next { grid-area: next; display: flex; gap: 8px }
button { flex: auto; min-height: 44px }

@media (width < 720px) {
  .review {
    inset: auto 8px 8px;
    padding: 12px 14px;
    grid-template-areas: "verdict verdict" "crane crane" "figures next";
    gap: 6px 12px;
  }

  h2 { font-size: 17px }
  p { font-size: 13.5px }
  .crane { max-width: none }

  /* Two buttons need a row of their own, so the slider moves in beside the figures. */
  .detour { grid-template: "verdict verdict" "figures crane" "next next" / auto 1fr; gap: 4px 18px; padding-block: 10px }
  .detour .crane { flex-wrap: wrap; justify-content: space-between; gap: 0 }
  .detour .crane input { order: 1; flex-basis: 100% }
}

@media (500px <= height < 620px) {
  .review { position: fixed }
}
