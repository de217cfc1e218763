ul { margin: 0; padding: 0; list-style: none }
li { margin: 0; border-top: 1px solid #ffffff14 }

.night { width: 100%; min-height: 44px; padding: 0; display: flex; align-items: center; gap: 8px }
.night span { margin-left: auto; color: var(--dim-text); font-variant-numeric: tabular-nums }
.night[aria-expanded=true] :global(svg) { rotate: 90deg }

.strips { padding-bottom: 16px }
