/* The bar, the rack of tools and the cards. */

html { scroll-padding-top: 12rem }
html, body { background: light-dark(#f1f0ed, #111111) }

main {
  display: grid;
  grid-template-columns: minmax(0, 1fr);
  gap: 1.25rem;
  padding: 1.25rem var(--gutter) 4rem;
}

.top-bar {
  position: sticky;
  top: 0;
  z-index: 5;
  display: flex;
  align-items: center;
  gap: 0.25rem;
  padding: 0.55rem var(--gutter);
  background: #1f1e1c;
  color: #f5f3ee;
  border-bottom: 3px solid var(--gold);
}

.top-bar > button { color: inherit }
.top-bar > button:hover:enabled { background: #ffffff22 }

.top-bar .name {
  display: flex;
  align-items: center;
  gap: 0.6rem;
  margin-inline-end: auto;
  font-weight: 700;
  font-size: 1.05rem;
}

.top-bar img { width: 1.75rem }

/* It stays in sight below the bar, since jobs are logged further down the page. */
.unsaved {
  position: sticky;
  top: 4.5rem;
  z-index: 4;
}

.example {
  display: flex;
  flex-wrap: wrap;
  align-items: center;
  justify-content: space-between;
  gap: 0.5rem 1rem;
  padding: 0.5rem 0.5rem 0.5rem 0.9rem;
  border-radius: var(--radius);
  background: color-mix(in srgb, var(--gold) 18%, transparent);
}

.example p { margin: 0 }

.rack {
  display: flex;
  align-items: center;
  gap: 0.5rem;
}

.rack > button { flex: none }

.rack [role=tablist] {
  display: flex;
  gap: 0.5rem;
  min-width: 0;
  padding: 2px;
  overflow-x: auto;
  border: 0;
  box-shadow: none;
}

.rack [role=tab] {
  display: grid;
  flex: none;
  grid-template-columns: minmax(0, 1fr);
  justify-content: stretch;
  gap: 0.3rem;
  width: 13rem;
  height: auto;
  margin: 0;
  padding: 0.6rem 0.8rem;
  text-align: start;
  border: 1px solid var(--border);
  border-radius: var(--radius);
  box-shadow: none;
}

.rack [role=tab][aria-selected=true] {
  background: var(--card);
  border-color: var(--gold);
  box-shadow: 0 0 0 1px var(--gold);
}

.rack strong {
  overflow: hidden;
  text-overflow: ellipsis;
  white-space: nowrap;
}

.tool-page {
  display: grid;
  grid-template-columns: minmax(0, 1fr);
  gap: 1.25rem;
}

.heading {
  display: flex;
  align-items: center;
  justify-content: space-between;
  gap: 0.75rem 1rem;
}

.heading :is(h1, h2, p) {
  margin: 0;
  overflow-wrap: anywhere;
}

.heading > button { flex: none }

.tool-page > .heading > button, .example button, .welcome button:not(.primary) {
  background: var(--card);
  box-shadow: 0 0 0 1px var(--border);
}

.welcome {
  display: grid;
  justify-items: center;
  gap: 1rem;
  max-width: 34rem;
  margin: 12vh auto;
  text-align: center;
}

.welcome img { width: 6rem }
.welcome :is(h1, p) { margin: 0 }

.card {
  display: flex;
  flex-direction: column;
  gap: 1rem;
  min-width: 0;
  padding: 1.25rem;
}

.card > .heading { min-height: 2.25rem }

.bench {
  display: grid;
  grid-template-columns: minmax(0, 1fr) 25rem;
  gap: 1.25rem;
}

.metal-0 { --metal: light-dark(#2f6fb7, #6aa7ec) }
.metal-1 { --metal: light-dark(#12897c, #43c4b5) }
.metal-2 { --metal: light-dark(#8257c4, #b394e8) }
.metal-3 { --metal: light-dark(#b5622a, #e59a63) }
.metal-4 { --metal: light-dark(#b8457f, #e887b8) }
.metal-5 { --metal: light-dark(#667a1f, #a9c04e) }
.material { overflow-wrap: anywhere }

.material::before {
  content: "";
  display: inline-block;
  width: 0.7em;
  height: 0.7em;
  margin-inline-end: 0.5em;
  border-radius: 2px;
  background: var(--metal);
}

.meter {
  display: block;
  height: 0.35rem;
  overflow: hidden;
  border-radius: 1rem;
  background: var(--border);
}

.meter span {
  display: block;
  height: 100%;
  background: var(--gold);
}

.meter.due span { background: var(--stop) }

.placeholder {
  display: grid;
  place-content: center;
  margin: 0;
  padding: 1.5rem;
  text-align: center;
  color: var(--muted-foreground);
  border: 1px dashed var(--border);
  border-radius: var(--radius);
}

@media (max-width: 56rem) {
  .bench { grid-template-columns: minmax(0, 1fr) }
}

@media (max-width: 40rem) {
  .top-bar { gap: 0 }
  .top-bar .name { font-size: 0.95rem }

  .top-bar > button {
    width: 2.4rem;
    padding-inline: 0;
  }

  .card { padding: 1rem }
  .rack [role=tab] { width: 9.1rem }
}
