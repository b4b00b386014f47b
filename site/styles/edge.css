/* The edge in the machine, and the verdict on the next part. */

.standing {
  display: flex;
  align-items: center;
  gap: 1.75rem;
}

.standing :is(h3, p) { margin: 0 0 0.25rem }

.insert {
  flex: none;
  width: 6.5rem;
  filter: drop-shadow(0 3px 3px #0004);
}

.insert .hole { fill: var(--card) }

.figures {
  display: flex;
  flex-wrap: wrap;
  gap: 0.5rem 2.5rem;
  margin: 0;
}

.figures dt {
  color: var(--muted-foreground);
  font-weight: 400;
}

.figures dd {
  margin: 0;
  font-size: 2rem;
  line-height: 3.5rem;
  font-variant-numeric: tabular-nums;
}

.figures #used {
  font-size: 3.25rem;
  font-weight: 700;
  letter-spacing: -0.02em;
}

.share-bar {
  display: flex;
  height: 0.9rem;
  overflow: hidden;
  border-radius: 3px;
  background: color-mix(in srgb, var(--foreground) 7%, transparent);
}

.slice {
  flex: none;
  background: var(--metal);
  box-shadow: inset -1px 0 var(--card);
}

.slice.next {
  background: repeating-linear-gradient(135deg, var(--metal) 0 2px, transparent 2px 6px);
  box-shadow: inset 0 0 0 1px var(--metal);
}

.gauge {
  position: relative;
  padding-bottom: 1.6rem;
}

.gauge svg {
  display: block;
  width: 100%;
  height: 3.75rem;
}

.gauge .hill { fill: color-mix(in srgb, var(--foreground) 11%, transparent) }

.gauge .worn {
  fill: var(--stop);
  opacity: 0.7;
}

.gauge .share-bar { height: 2.25rem }

.gauge > small {
  position: absolute;
  top: 0;
  right: 0;
  max-width: 22%;
  text-align: end;
  line-height: 1.2;
  color: var(--muted-foreground);
}

.mark {
  position: absolute;
  inset-block: 0;
  border-left: 1px dashed var(--muted-foreground);
  color: var(--muted-foreground);
}

.mark span {
  position: absolute;
  bottom: 0;
  padding: 0 0.4rem;
  font-size: 0.85em;
  white-space: nowrap;
}

.mark.limit {
  border-left: 2px solid var(--stop);
  color: var(--stop);
  font-weight: 600;
}

.mark.limit:not(.early) span { right: 0 }

.jobs {
  max-height: 12rem;
  margin: 0;
  padding: 0;
  overflow-y: auto;
  list-style: none;
  outline: none;
}

.jobs li {
  display: grid;
  grid-template-columns: minmax(0, 1fr) auto 4.5rem auto;
  align-items: center;
  gap: 0 0.75rem;
  margin: 0;
  padding: 0.3rem 0;
  border-top: 1px solid var(--border);
  font-variant-numeric: tabular-nums;
}

.jobs .share { text-align: end }

.part form {
  display: flex;
  margin: 0;
  flex: 1;
  flex-direction: column;
  gap: 0.85rem;
  align-items: stretch;
}

.log {
  display: grid;
  grid-template-columns: 5.5rem minmax(0, 1fr);
  align-items: end;
  gap: 0.75rem;
  margin-top: auto;
}

.log input {
  width: 100%;
  min-width: 0;
}

.part [role=status] {
  display: grid;
  flex: 1;
}

.verdict {
  --tone: var(--muted-foreground);
  display: grid;
  align-content: center;
  justify-items: start;
  gap: 0.4rem;
  min-height: 7.5rem;
  padding: 0.85rem 1rem;
  border-radius: var(--radius);
  background: color-mix(in srgb, var(--tone) 11%, transparent);
  overflow-wrap: anywhere;
}

.verdict.go { --tone: var(--go) }
.verdict.stop { --tone: var(--stop) }
.verdict.unsure { --tone: var(--unsure) }

.verdict h3 {
  display: flex;
  align-items: center;
  gap: 0.5rem;
  margin: 0;
  font-size: 1.35rem;
  font-weight: 700;
  color: var(--tone);
}

.verdict h3 svg {
  flex: none;
  width: 1.5rem;
  height: 1.5rem;
}

.verdict button { background: var(--card) }
.verdict p { margin: 0 }

.record, .shortfall, .breaks {
  font-size: 0.9em;
  font-weight: 600;
}

.verdict .thin {
  font-size: 0.9em;
  color: var(--muted-foreground);
}

@media (prefers-reduced-motion: no-preference) {
  .gauge .slice, .mark, .meter span { transition: width 0.25s, left 0.25s }
}

@media (max-width: 40rem) {
  .standing { gap: 1rem }
  .insert { width: 3.75rem }
  .figures { gap: 0.25rem 1.1rem }

  .figures dd {
    font-size: 1.4rem;
    line-height: 2.5rem;
  }

  .figures #used { font-size: 2.25rem }
  .jobs li { grid-template-columns: minmax(0, 1fr) auto auto }
  .jobs .cut { grid-area: 2 / 1 }
  .jobs :is(.share, button) { grid-row: span 2 }
}
