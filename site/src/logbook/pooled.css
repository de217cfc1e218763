p { margin: 0 }
.pool + .cues { margin-top: 10px }
.matchups { color: var(--dim-text); font-size: 13px }
b { color: var(--foreground); font-variant-numeric: tabular-nums; white-space: nowrap }
.caution { margin-top: 10px; font-size: 14px }
.aside { margin-top: 10px; color: var(--dim-text); font-size: 13px }
