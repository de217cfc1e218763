/* src/rules/frame.stet keeps this much of the stage clear for the dashboard. */
.dashboard {
  position: absolute;
  inset: auto 0 0;
  height: 84px;
  max-width: 42rem;
  margin-inline: auto;
  padding: 0 12px;
  display: flex;
  align-items: center;
  gap: 8px;
}

button { min-width: 44px; min-height: 44px; flex: none }

.readout {
  flex: 1;
  height: 68px;
  padding: 0 14px;
  display: grid;
  align-content: center;
  gap: 7px;
  border: 1px solid #ffffff14;
  border-radius: 10px;
  background: #10141f;
}

.readout p { margin: 0; font-size: 17px; font-weight: 600; line-height: 1.2 }
.readout .objection { color: #ff9d8a }

.tally { display: flex; gap: 16px }
.tally span { width: 16px; height: 5px; background: #ffffff24 }
.tally .crew { background: #f0f3f8 }
.tally .begun { background: linear-gradient(90deg, var(--wet-paint) 40%, #ffffff24 40%) }
.tally .done { background: var(--wet-paint) }

@media (width < 560px) {
  .readout { padding: 0 10px; gap: 5px }
  .readout p { font-size: 13.5px }
  .tally { gap: 10px }
  .tally span { width: 10px; height: 4px }
}

/* The stage scrolls in a short window, and the dashboard stays in view. */
@media (height < 620px) {
  .dashboard { position: fixed }
}
