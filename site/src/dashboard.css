/* The stage below the rows that take a mark. When a short window scrolls, the dashboard stays in
   view as far as it can without leaving this. */
.foreground {
  position: absolute;
  inset: auto 0 0;
  display: flex;
  align-items: end;
  justify-content: center;
  pointer-events: none;
}

/* src/rules/frame.stet keeps this much of the stage clear for the dashboard. */
.dashboard {
  position: sticky;
  bottom: 0;
  width: min(100%, 42rem);
  height: 84px;
  pointer-events: auto;
  padding: 0 12px;
  display: flex;
  align-items: center;
  gap: 8px;
}

button { min-width: 44px; min-height: 44px; flex: none }

.readout {
  flex: 1;
  height: 68px;
  padding: 0 14px;
  display: grid;
  align-content: center;
  gap: 7px;
  border: 1px solid #ffffff14;
  border-radius: 10px;
  background: #10141f;
}

.readout p { margin: 0; font-size: 17px; font-weight: 600; line-height: 1.2 }
.readout .objection { color: #ff9d8a }

.tally { display: flex; gap: 16px }
.tally span { width: 16px; height: 5px; background: #ffffff24 }
.tally .crew { background: #f0f3f8 }
.tally .begun { background: linear-gradient(90deg, var(--wet-paint) 40%, #ffffff24 40%) }
.tally .done { background: var(--wet-paint) }

@media (width < 560px) {
  .readout { padding: 0 10px; gap: 5px }
  .readout p { font-size: 13.5px }
  .tally { gap: 10px }
  .tally span { width: 10px; height: 4px }
}
