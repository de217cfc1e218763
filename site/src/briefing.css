/* Whatever the font, the briefing stops short of the rows that take a mark. */
.briefing {
  position: absolute;
  inset: 50px 8px auto;
  width: fit-content;
  max-height: calc(var(--band-top) - 50px);
  overflow: hidden;
  margin-inline: auto;
  padding: 9px 20px 10px;
  border-radius: 10px;
  background: #07090fc4;
  text-align: center;
  pointer-events: none;
}

/* And this one stops short of the dashboard, which follows the bottom of the window. */
.low {
  --top: calc(var(--band-bottom) + 6px);
  inset: var(--top) 8px auto calc(50% + 24px);
  max-height: calc(100dvh - var(--dashboard-height) - var(--top));
  margin-left: 0;
}

/* A short window leaves too little room between the two. */
@media (height < 540px) {
  .low { display: none }
}

h2 { margin: 0; font-size: 21px; line-height: 1.25 }
p { margin: 2px 0 0; color: #c3cbdc; font-size: 15px; line-height: 1.3 }

@media (width < 720px), (height < 500px) {
  .briefing { padding: 6px 10px }
  h2 { font-size: 14px }
  p { font-size: 12px }
}
