p { margin: 10px 0 0; color: var(--dim-text); font-size: 13px }
