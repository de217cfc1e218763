ul { display: grid; gap: 5px; margin: 0; padding: 0; list-style: none }
li { margin: 0 }
p { margin: 10px 0 0; color: var(--dim-text); font-size: 13px }

.lane {
  width: 100%;
  padding: 0;
  display: grid;
  grid-template: "name strip stretch points" / 9.5rem minmax(0, 1fr) 2.6rem 3.4rem;
  align-items: center;
  gap: 2px 10px;
  font-size: 14px;
  font-variant-numeric: tabular-nums;
}

.name { grid-area: name; text-align: left }
button .name { text-decoration: underline #66708a; text-underline-offset: 3px }
button:hover svg { background: #2a3144 }
.stretch { grid-area: stretch; color: var(--wet-paint); font-weight: 700; text-align: right }
.points { grid-area: points; color: var(--dim-text); text-align: right }

svg { grid-area: strip; width: 100%; height: 26px; border-block: 1px solid #4a5266; background: #1d2230 }
.crew { fill: #f0f3f8 }
.dash { fill: var(--wet-paint) }
.truth .dash { fill: var(--true-paint) }
.truth .name { color: var(--true-paint) }

@media (width < 720px) {
  ul { gap: 9px }
  .lane { grid-template: "name stretch points" "strip strip strip" / minmax(0, 1fr) auto 3.4rem }
}
