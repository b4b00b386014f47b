/* The table of finished edges. */

.history td { padding-block: 0.5rem }

.ending {
  display: grid;
  justify-items: start;
  gap: 0.15rem;
}

.cuts {
  margin: 0;
  padding: 0;
  list-style: none;
}

.cuts li { margin: 0 }

.edge-share {
  display: flex;
  align-items: center;
  justify-content: end;
  gap: 0.5rem;
}

.edge-share .share-bar {
  position: relative;
  width: 9rem;
}

.edge-share .mark { border-left: 1px solid var(--foreground) }

.edge-share .figure {
  min-width: 3rem;
  text-align: end;
}

@media (max-width: 40rem) {
  .history td { padding-block: 0.2rem }
  .cuts .muted { display: block }

  .edge-share .share-bar {
    flex: 1;
    width: 6rem;
  }

  .edge-share { justify-content: start }
}
