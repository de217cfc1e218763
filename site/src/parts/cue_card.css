.cue {
  --tone: var(--dim-text);
  padding: 14px;
  display: grid;
  align-content: space-between;
  gap: 7px;
  border: 1px solid #ffffff14;
  border-radius: 10px;
  background: #10141f;
}

.helped { --tone: var(--true-paint) }
.hurt { --tone: #ff9d8a }

h4 { margin: 0 0 3px; color: var(--tone); font-size: 15px }

.bar { display: grid; grid-template-columns: 3.3rem 1fr 5.6rem; align-items: center; gap: 8px; font-size: 13px }
.reading { color: var(--dim-text); font-variant-numeric: tabular-nums; text-align: right }
.track { background: #ffffff12 }
.track div { height: 8px; background: #66708a }
h4 + .bar .track div { background: var(--tone) }
