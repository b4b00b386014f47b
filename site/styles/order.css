/* The order, and its plan. */

.order { outline: none }
.order :is(p, h3) { margin: 0 }
.order p { overflow-wrap: anywhere }

.order > .heading {
  flex-wrap: wrap;
  margin: 0;
}

.order > .heading .row { --gap: 0.4rem }

.place {
  display: grid;
  grid-template-columns: minmax(0, 1fr) 8rem auto;
  align-items: end;
  gap: 0.75rem;
  max-width: none;
  margin: 0;
}

.place p { align-self: center }
.place button { align-self: end }

.place input {
  width: 100%;
  min-width: 0;
}

.order-progress {
  display: flex;
  flex-wrap: wrap;
  align-items: baseline;
  justify-content: space-between;
  gap: 0.4rem 1.5rem;
}

.order-progress strong {
  font-size: 1.35rem;
  font-variant-numeric: tabular-nums;
}

.order-progress .meter { flex: 0 0 100% }

.plan {
  display: grid;
  align-content: start;
  gap: 0.6rem;
}

.plan h3 { font-size: 1.35rem }
.plan .no-plan { color: var(--unsure) }

.plan dl {
  display: flex;
  flex-wrap: wrap;
  gap: 0.5rem 2.5rem;
  margin: 0;
}

.plan dt {
  color: var(--muted-foreground);
  font-weight: 400;
}

.plan dd {
  margin: 0;
  font-size: 1.35rem;
  font-variant-numeric: tabular-nums;
  overflow-wrap: anywhere;
}

.offer {
  display: grid;
  align-content: start;
  justify-items: start;
  gap: 0.4rem;
  padding: 0.85rem 1rem;
  border-radius: var(--radius);
  background: color-mix(in srgb, var(--gold) 13%, transparent);
}

.offer button { background: var(--card) }

@media (max-width: 40rem) {
  .plan dl {
    display: grid;
    grid-template-columns: repeat(2, minmax(0, 1fr));
    column-gap: 1rem;
  }

  .plan :is(h3, dd) { font-size: 1.15rem }
  .place { grid-template-columns: 8rem minmax(0, 1fr) }
  .place p { grid-column: 1 / -1 }
}
