.kinds { display: grid; grid-template-columns: repeat(6, 1fr); gap: 6px; border: 0; box-shadow: none; overflow: visible }

.kinds :global([role=tab]) {
  height: auto;
  min-height: 48px;
  margin: 0;
  padding: 0;
  display: grid;
  place-content: center;
  gap: 0;
  border: 1px solid #ffffff14;
  border-radius: 10px;
  background: #10141f;
  box-shadow: none;
  line-height: 1.25;
}

.kinds :global([aria-selected=true]) { border-color: var(--wet-paint); color: var(--wet-paint) }
small { color: var(--dim-text); font-size: 12px; font-weight: 400 }

@media (width < 720px) {
  .kinds { grid-template-columns: repeat(3, 1fr) }
}

.slip { margin: 14px 0 10px; font-weight: 600 }

/* The bars and the scale have the same edges, between the names and the readings. */
.chart { --name: 4rem; --reading: 4.2rem; position: relative; padding-top: 22px; font-size: 14px }
ol { display: grid; gap: 5px; margin: 0; padding: 0; list-style: none }
li { display: grid; grid-template-columns: var(--name) minmax(0, 1fr) var(--reading); align-items: center; margin: 0 }
.scale { position: absolute; inset: 0 var(--reading) 0 var(--name) }

.name::first-letter { text-transform: uppercase }
.length { height: 14px; min-width: 1px; background: #66708a }
.reading { color: var(--dim-text); font-variant-numeric: tabular-nums; text-align: right }
.slips .length { background: var(--wet-paint) }
.slips .reading { color: var(--wet-paint); font-weight: 700 }

.target {
  position: absolute;
  inset-block: 0;
  margin-left: -1px;
  padding-left: 5px;
  border-left: 2px solid var(--true-paint);
  color: var(--true-paint);
  font-size: 13px;
  white-space: nowrap;
}
