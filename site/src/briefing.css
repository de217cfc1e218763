.briefing {
  position: absolute;
  inset: 52px 8px auto;
  width: fit-content;
  margin-inline: auto;
  padding: 9px 20px 10px;
  border-radius: 10px;
  background: #07090fc4;
  text-align: center;
  pointer-events: none;
}

h2 { margin: 0; font-size: 21px; line-height: 1.25 }
p { margin: 2px 0 0; color: #c3cbdc; font-size: 15px; line-height: 1.3 }

.cramped { display: none; color: var(--wet-paint) }
@media (height < 500px) { .cramped { display: block } }

@media (width < 720px) {
  .briefing { padding: 7px 10px }
  h2 { font-size: 14px }
  p { font-size: 12px }
}
