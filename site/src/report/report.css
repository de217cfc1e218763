.report {
  position: absolute;
  inset: 44px 0 0;
  overflow-y: auto;
  outline: none;
  background: #070a12d9;
  backdrop-filter: blur(14px);
}

.sheet {
  max-width: 60rem;
  margin-inline: auto;
  padding: 26px 18px 28px;
  display: grid;
  grid-template-columns: minmax(0, 1fr);
  gap: 24px;
}

header { display: flex; flex-wrap: wrap; align-items: end; justify-content: space-between; gap: 14px 28px }
hgroup p { margin: 0 0 4px; color: #aeb8cc; font-size: 14px }
h2 { margin: 0; font-size: clamp(21px, 3.4vw, 29px); line-height: 1.15 }

.sheet :global(h3) {
  margin: 0 0 10px;
  color: #aeb8cc;
  font-size: 12px;
  letter-spacing: 0.1em;
  text-transform: uppercase;
}

/* On a phone, the table of nights becomes cards, which need neither of these. */
@media (width >= 720px) {
  .sheet :global(:is(th, td)) { background: #10141f }
  .sheet :global(:is(th, td):last-child) { padding-inline-end: 14px }
}

footer { display: flex; flex-wrap: wrap; gap: 10px }
button { min-height: 44px }
