.figures { display: flex; gap: 28px; margin: 0 }
dt { color: #aeb8cc; font-size: 11px; letter-spacing: 0.1em; text-transform: uppercase }
dd { margin: 0; color: var(--wet-paint); font-size: 36px; font-weight: 800; line-height: 1.1 }
small { color: #aeb8cc; font-size: 13px; font-weight: 500 }

@media (width < 720px) {
  .figures { gap: 18px }
  dd { font-size: 25px }
}
