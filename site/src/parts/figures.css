.figures { display: flex; gap: 28px; margin: 0 }
dt { color: var(--dim-text); font-size: 11px; letter-spacing: 0.1em; text-transform: uppercase }
dd { margin: 0; color: var(--wet-paint); font-size: 36px; font-weight: 800; line-height: 1.1 }
small { color: var(--dim-text); font-size: 13px; font-weight: 500 }

@media (width < 720px) {
  .figures { gap: 18px }
  dd { font-size: 25px }
}
