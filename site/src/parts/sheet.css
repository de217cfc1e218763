.cover {
  position: absolute;
  inset: 44px 0 0;
  overflow-y: auto;
  outline: none;
  background: #070a12d9;
  backdrop-filter: blur(14px);
}

.sheet {
  max-width: 60rem;
  margin-inline: auto;
  padding: 26px 18px 28px;
  display: grid;
  grid-template-columns: minmax(0, 1fr);
  gap: 24px;
}

.sheet :global(h2) { margin: 0; font-size: clamp(21px, 3.4vw, 29px); line-height: 1.15 }

.sheet :global(h3) {
  margin: 0 0 10px;
  color: var(--dim-text);
  font-size: 12px;
  letter-spacing: 0.1em;
  text-transform: uppercase;
}

.sheet :global(.cues) { display: grid; grid-template-columns: repeat(auto-fit, minmax(16rem, 1fr)); gap: 10px }
