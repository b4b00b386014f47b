/* Fields and dialogs. */

.fields {
  display: grid;
  grid-auto-flow: column;
  grid-auto-columns: minmax(0, 1fr);
  align-items: end;
  gap: 0.75rem;
}

.fields :is(input, select) {
  width: 100%;
  min-width: 0;
}

footer .apart { margin-inline-end: auto }
dialog.roomy { width: 38rem }
.help { outline: none }

.help dl {
  display: block;
  margin: 0;
}

.help dt {
  font-weight: 600;
  color: var(--foreground);
  font-size: 1em;
}

.help dd {
  margin: 0 0 0.75rem;
  color: var(--muted-foreground);
}

.job-rows {
  display: grid;
  gap: 0.4rem;
}

.job-rows > button { justify-self: start }

.job-row {
  display: grid;
  grid-template-columns: minmax(0, 2.2fr) minmax(0, 1fr) minmax(0, 1.2fr) minmax(0, 0.9fr) 2.25rem;
  align-items: end;
  gap: 0.4rem;
}

.job-caption { display: none }

.job-row input {
  padding-inline: 0.4rem;
  width: 100%;
  min-width: 0;
}

.outcomes {
  display: grid;
  grid-template-columns: repeat(auto-fit, minmax(12rem, 1fr));
  gap: 0.5rem;
  align-items: stretch;
}

.outcomes label {
  display: flex;
  align-items: start;
  gap: 0.6rem;
  margin: 0;
  padding: 0.65rem 0.75rem;
  border: 1px solid var(--border);
  border-radius: var(--radius);
  cursor: pointer;
}

.outcomes label:has(:checked) {
  border-color: var(--gold);
  box-shadow: 0 0 0 1px var(--gold);
}

.outcomes input {
  flex: none;
  margin-top: 0.15rem;
}

.outcomes small {
  display: block;
  color: var(--muted-foreground);
}

/* A job's material has a line to itself, above its numbers. */
@media (max-width: 40rem) {
  .job-rows { gap: 1rem }
  .job-row.muted { display: none }
  .job-caption { display: block }
  .job-row { grid-template-columns: minmax(0, 1fr) minmax(0, 1.4fr) minmax(0, 0.4fr) 2.25rem }
  .job-row > div:first-child { grid-column: span 3 }
  .job-row > div:last-of-type { grid-column: span 2 }

  .job-row > button {
    grid-row: 1;
    grid-column: 4;
  }
}
