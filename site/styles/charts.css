/* The charts of life and cost against speed. */

.speed > .heading { flex-wrap: wrap }

.speed [role=tablist] {
  max-width: 100%;
  overflow-x: auto;
}

.speed [role=tab] .material { white-space: nowrap }

.speed [role=tabpanel] {
  margin: 0;
  padding: 0;
}

.charts {
  display: grid;
  grid-template-columns: repeat(auto-fit, minmax(min(22rem, 100%), 1fr));
  gap: 0.6rem 2.5rem;
}

.charts figure {
  display: grid;
  grid-row: span 3;
  grid-template-rows: subgrid;
  margin: 0 0 1rem;
}

.charts figcaption {
  display: flex;
  flex-wrap: wrap;
  align-content: start;
  align-items: center;
  justify-content: space-between;
  gap: 0.2rem 1rem;
  margin: 0;
  color: inherit;
  font-size: 1rem;
}

.charts h3 {
  margin: 0;
  font-size: 1.3rem;
  line-height: 2rem;
}

.charts figcaption p {
  width: 100%;
  margin: 0;
  color: var(--muted-foreground);
}

.plot {
  width: 100%;
  touch-action: pan-y;
  cursor: crosshair;
}

.plot text {
  fill: var(--muted-foreground);
  font-size: 11px;
}

.plot .value-tick { text-anchor: end }
.plot .speed-tick { text-anchor: middle }
.plot .grid { stroke: var(--border) }

.plot .untried {
  fill: var(--foreground);
  opacity: 0.06;
}

.plot .probe {
  stroke: var(--foreground);
  stroke-dasharray: 2 3;
}

.plot .band {
  fill: var(--metal);
  opacity: 0.17;
}

.plot .curve {
  fill: none;
  stroke: var(--metal);
  stroke-width: 2.5;
  stroke-linecap: round;
}

.plot .guess {
  fill: none;
  stroke: var(--metal);
  stroke-dasharray: 3 3;
}

.plot .worn {
  fill: var(--foreground);
  stroke: var(--card);
}

.plot .machine {
  fill: var(--metal);
  opacity: 0.12;
}

.plot .cheapest {
  fill: var(--gold);
  stroke: var(--card);
  stroke-width: 2;
}

.plot .edges {
  fill: var(--metal);
  opacity: 0.4;
}

.plot .at-least {
  fill: none;
  stroke: var(--foreground);
  stroke-width: 1.5;
  stroke-linejoin: round;
}

.legend {
  display: flex;
  flex-wrap: wrap;
  align-content: start;
  gap: 0.25rem 1rem;
  margin: 0;
  padding: 0;
  list-style: none;
  font-size: 0.85em;
  color: var(--muted-foreground);
}

.legend li {
  display: flex;
  align-items: center;
  gap: 0.4rem;
  margin: 0;
}

.legend i {
  width: 0.8rem;
  height: 0.8rem;
  border-radius: 2px;
  font-style: normal;
  line-height: 0.8rem;
}

.legend .key-dot {
  border-radius: 50%;
  background: var(--foreground);
}

.legend .key-dot.small { scale: 0.55 }

.legend .key-arrow::before {
  content: "↥";
  color: var(--foreground);
  font-size: 1.2em;
}

.legend .key-dot.gold { background: var(--gold) }

.legend .key-machine {
  background: var(--metal);
  opacity: 0.15;
}

.legend .key-edges {
  background: var(--metal);
  opacity: 0.45;
}

.legend .key-untried {
  background: var(--foreground);
  opacity: 0.1;
}

.legend .key-band {
  background: var(--metal);
  opacity: 0.3;
}

.readout {
  display: flex;
  flex-wrap: wrap;
  align-items: center;
  gap: 0.75rem 2.5rem;
  padding-top: 1rem;
  border-top: 1px solid var(--border);
}

.readout input {
  flex: 1 1 14rem;
  accent-color: var(--metal);
}

.readout dl {
  display: grid;
  flex: 2 1 28rem;
  grid-template-columns: repeat(auto-fit, minmax(7.5rem, 1fr));
  gap: 0.5rem 1rem;
  margin: 0;
}

/* It goes under "Change after", which is toward the end of the row, or starts a phone's last. */
.readout .record {
  flex-basis: 100%;
  margin: 0;
  text-align: end;
}

.readout dt {
  color: var(--muted-foreground);
  font-weight: 400;
}

.readout dd {
  margin: 0;
  font-size: 1.15rem;
  font-weight: 600;
  font-variant-numeric: tabular-nums;
}

@media (max-width: 40rem) {
  .plot text { font-size: 15px }
  .readout .record { text-align: start }
}
