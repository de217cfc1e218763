header { display: flex; flex-wrap: wrap; align-items: end; justify-content: space-between; gap: 14px 28px }
hgroup p { margin: 0 0 4px; color: var(--dim-text); font-size: 14px }

/* On a phone, the table of nights becomes cards, which need neither of these. */
@media (width >= 720px) {
  .report :global(:is(th, td)) { background: #10141f }
  .report :global(:is(th, td):last-child) { padding-inline-end: 14px }
}

footer { display: flex; flex-wrap: wrap; gap: 10px }
button { min-height: 44px }
