@import "stet/look";

/* The gold of a titanium nitride coating, on the grays of a machine. */
@palette { color: #e0a526; gray: neutral; buttons: ink }

:root {
  --radius: 8px;
  --gold: #e0a526;
  --go: light-dark(#17753c, #5fd08a);
  --stop: light-dark(#bb2d22, #ff8a7d);
  --unsure: light-dark(#8f5f00, #f0bd4f);
  --page-width: 76rem;
  --gutter: max(1rem, (100% - var(--page-width)) / 2);
}

html { scroll-padding-top: 12rem }
html, body { background: light-dark(#f1f0ed, #111111) }
main { display: grid; grid-template-columns: minmax(0, 1fr); gap: 1.25rem; padding: 1.25rem var(--gutter) 4rem }

.top-bar { position: sticky; top: 0; z-index: 5; display: flex; align-items: center; gap: 0.25rem; padding: 0.55rem var(--gutter); background: #1f1e1c; color: #f5f3ee; border-bottom: 3px solid var(--gold) }
.top-bar > button { color: inherit }
.top-bar > button:hover:enabled { background: #ffffff22 }
.top-bar .name { display: flex; align-items: center; gap: 0.6rem; margin-inline-end: auto; font-weight: 700; font-size: 1.05rem }
.top-bar img { width: 1.75rem }

.example { display: flex; flex-wrap: wrap; align-items: center; justify-content: space-between; gap: 0.5rem 1rem; padding: 0.5rem 0.5rem 0.5rem 0.9rem; border-radius: var(--radius); background: color-mix(in srgb, var(--gold) 18%, transparent) }
.example p { margin: 0 }

.rack { display: flex; align-items: center; gap: 0.5rem }
.rack > button { flex: none }
.rack [role=tablist] { display: flex; gap: 0.5rem; min-width: 0; padding: 2px; overflow-x: auto; border: 0; box-shadow: none }
.rack [role=tab] { display: grid; flex: none; grid-template-columns: minmax(0, 1fr); justify-content: stretch; gap: 0.3rem; width: 13rem; height: auto; margin: 0; padding: 0.6rem 0.8rem; text-align: start; border: 1px solid var(--border); border-radius: var(--radius); box-shadow: none }
.rack [role=tab][aria-selected=true] { background: var(--card); border-color: var(--gold); box-shadow: 0 0 0 1px var(--gold) }
.rack strong { overflow: hidden; text-overflow: ellipsis; white-space: nowrap }

.tool-page { display: grid; grid-template-columns: minmax(0, 1fr); gap: 1.25rem }
.heading { display: flex; align-items: center; justify-content: space-between; gap: 0.75rem 1rem }
.heading :is(h1, h2, p) { margin: 0; overflow-wrap: anywhere }
.heading > button { flex: none }
.tool-page > .heading > button, .example button, .welcome button:not(.primary) { background: var(--card); box-shadow: 0 0 0 1px var(--border) }

.welcome { display: grid; justify-items: center; gap: 1rem; max-width: 34rem; margin: 12vh auto; text-align: center }
.welcome img { width: 6rem }
.welcome :is(h1, p) { margin: 0 }

.fields { display: grid; grid-auto-flow: column; grid-auto-columns: minmax(0, 1fr); align-items: end; gap: 0.75rem }
.fields :is(input, select) { width: 100%; min-width: 0 }
footer .apart { margin-inline-end: auto }

.card { display: flex; flex-direction: column; gap: 1rem; min-width: 0; padding: 1.25rem }
.card > .heading { min-height: 2.25rem }
.bench { display: grid; grid-template-columns: minmax(0, 1fr) 25rem; gap: 1.25rem }

.metal-0 { --metal: light-dark(#2f6fb7, #6aa7ec) }
.metal-1 { --metal: light-dark(#12897c, #43c4b5) }
.metal-2 { --metal: light-dark(#8257c4, #b394e8) }
.metal-3 { --metal: light-dark(#b5622a, #e59a63) }
.metal-4 { --metal: light-dark(#b8457f, #e887b8) }
.metal-5 { --metal: light-dark(#667a1f, #a9c04e) }
.material { overflow-wrap: anywhere }
.material::before { content: ""; display: inline-block; width: 0.7em; height: 0.7em; margin-inline-end: 0.5em; border-radius: 2px; background: var(--metal) }

.meter { display: block; height: 0.35rem; overflow: hidden; border-radius: 1rem; background: var(--border) }
.meter span { display: block; height: 100%; background: var(--gold) }
.meter.due span { background: var(--stop) }

.standing { display: flex; align-items: center; gap: 1.75rem }
.standing :is(h3, p) { margin: 0 0 0.25rem }
.insert { flex: none; width: 6.5rem; filter: drop-shadow(0 3px 3px #0004) }
.insert .hole { fill: var(--card) }
.figures { display: flex; flex-wrap: wrap; gap: 0.5rem 2.5rem; margin: 0 }
.figures dt { color: var(--muted-foreground); font-weight: 400 }
.figures dd { margin: 0; font-size: 2rem; line-height: 3.5rem; font-variant-numeric: tabular-nums }
.figures #used { font-size: 3.25rem; font-weight: 700; letter-spacing: -0.02em }

.share-bar { display: flex; height: 0.9rem; overflow: hidden; border-radius: 3px; background: color-mix(in srgb, var(--foreground) 7%, transparent) }
.slice { flex: none; background: var(--metal); box-shadow: inset -1px 0 var(--card) }
.slice.next { background: repeating-linear-gradient(135deg, var(--metal) 0 2px, transparent 2px 6px); box-shadow: inset 0 0 0 1px var(--metal) }

.gauge { position: relative; padding-bottom: 1.6rem }
.gauge svg { display: block; width: 100%; height: 3.75rem }
.gauge .hill { fill: color-mix(in srgb, var(--foreground) 11%, transparent) }
.gauge .worn { fill: var(--stop); opacity: 0.7 }
.gauge .share-bar { height: 2.25rem }
.gauge > small { position: absolute; top: 0; right: 0; max-width: 22%; text-align: end; line-height: 1.2; color: var(--muted-foreground) }
.mark { position: absolute; inset-block: 0; border-left: 1px dashed var(--muted-foreground); color: var(--muted-foreground) }
.mark span { position: absolute; bottom: 0; padding: 0 0.4rem; font-size: 0.85em; white-space: nowrap }
.mark.limit { border-left: 2px solid var(--stop); color: var(--stop); font-weight: 600 }
.mark.limit:not(.early) span { right: 0 }

@media (prefers-reduced-motion: no-preference) {
  .gauge .slice, .mark, .meter span { transition: width 0.25s, left 0.25s }
}

.jobs { max-height: 12rem; margin: 0; padding: 0; overflow-y: auto; list-style: none; outline: none }
.jobs li { display: grid; grid-template-columns: minmax(0, 1fr) auto 4.5rem auto; align-items: center; gap: 0 0.75rem; margin: 0; padding: 0.3rem 0; border-top: 1px solid var(--border); font-variant-numeric: tabular-nums }
.jobs .share { text-align: end }
.placeholder { display: grid; place-content: center; margin: 0; padding: 1.5rem; text-align: center; color: var(--muted-foreground); border: 1px dashed var(--border); border-radius: var(--radius) }

.part form { display: flex; margin: 0; flex: 1; flex-direction: column; gap: 0.85rem; align-items: stretch }
.log { display: grid; grid-template-columns: 5.5rem minmax(0, 1fr); align-items: end; gap: 0.75rem; margin-top: auto }
.log input { width: 100%; min-width: 0 }

.part [role=status] { display: grid; flex: 1 }
.verdict { --tone: var(--muted-foreground); display: grid; align-content: center; justify-items: start; gap: 0.4rem; min-height: 7.5rem; padding: 0.85rem 1rem; border-radius: var(--radius); background: color-mix(in srgb, var(--tone) 11%, transparent); overflow-wrap: anywhere }
.verdict.go { --tone: var(--go) }
.verdict.stop { --tone: var(--stop) }
.verdict.unsure { --tone: var(--unsure) }
.verdict h3 { display: flex; align-items: center; gap: 0.5rem; margin: 0; font-size: 1.35rem; font-weight: 700; color: var(--tone) }
.verdict h3 svg { flex: none; width: 1.5rem; height: 1.5rem }
.verdict p { margin: 0 }
.verdict .thin { font-size: 0.9em; color: var(--muted-foreground) }

.speed > .heading { flex-wrap: wrap }
.speed [role=tablist] { max-width: 100%; overflow-x: auto }
.speed [role=tab] .material { white-space: nowrap }
.speed [role=tabpanel] { margin: 0; padding: 0 }
.charts { display: grid; grid-template-columns: repeat(auto-fit, minmax(min(22rem, 100%), 1fr)); gap: 0.6rem 2.5rem }
.charts figure { display: grid; grid-row: span 3; grid-template-rows: subgrid; margin: 0 0 1rem }
.charts figcaption { display: flex; flex-wrap: wrap; align-content: start; align-items: center; justify-content: space-between; gap: 0.2rem 1rem; margin: 0; color: inherit; font-size: 1rem }
.charts h3 { margin: 0; font-size: 1.3rem; line-height: 2rem }
.charts figcaption p { width: 100%; margin: 0; color: var(--muted-foreground) }

.plot { width: 100%; touch-action: pan-y; cursor: crosshair }
.plot text { fill: var(--muted-foreground); font-size: 11px }
.plot .value-tick { text-anchor: end }
.plot .speed-tick { text-anchor: middle }
.plot .grid { stroke: var(--border) }
.plot .untried { fill: var(--foreground); opacity: 0.06 }
.plot .probe { stroke: var(--foreground); stroke-dasharray: 2 3 }
.plot .band { fill: var(--metal); opacity: 0.17 }
.plot .curve { fill: none; stroke: var(--metal); stroke-width: 2.5; stroke-linecap: round }
.plot .guess { fill: none; stroke: var(--metal); stroke-dasharray: 3 3 }
.plot .worn { fill: var(--foreground); stroke: var(--card) }
.plot .machine { fill: var(--metal); opacity: 0.12 }
.plot .cheapest { fill: var(--gold); stroke: var(--card); stroke-width: 2 }
.plot .edges { fill: var(--metal); opacity: 0.4 }
.plot .at-least { fill: none; stroke: var(--foreground); stroke-width: 1.5; stroke-linejoin: round }

.legend { display: flex; flex-wrap: wrap; align-content: start; gap: 0.25rem 1rem; margin: 0; padding: 0; list-style: none; font-size: 0.85em; color: var(--muted-foreground) }
.legend li { display: flex; align-items: center; gap: 0.4rem; margin: 0 }
.legend i { width: 0.8rem; height: 0.8rem; border-radius: 2px; font-style: normal; line-height: 0.8rem }
.legend .key-dot { border-radius: 50%; background: var(--foreground) }
.legend .key-dot.small { scale: 0.55 }
.legend .key-arrow::before { content: "↥"; color: var(--foreground); font-size: 1.2em }
.legend .key-dot.gold { background: var(--gold) }
.legend .key-machine { background: var(--metal); opacity: 0.15 }
.legend .key-edges { background: var(--metal); opacity: 0.45 }
.legend .key-untried { background: var(--foreground); opacity: 0.1 }
.legend .key-band { background: var(--metal); opacity: 0.3 }

.readout { display: flex; flex-wrap: wrap; align-items: center; gap: 0.75rem 2.5rem; padding-top: 1rem; border-top: 1px solid var(--border) }
.readout input { flex: 1 1 14rem; accent-color: var(--metal) }
.readout dl { display: grid; flex: 2 1 28rem; grid-template-columns: repeat(auto-fit, minmax(7.5rem, 1fr)); gap: 0.5rem 1rem; margin: 0 }
.readout dt { color: var(--muted-foreground); font-weight: 400 }
.readout dd { margin: 0; font-size: 1.15rem; font-weight: 600; font-variant-numeric: tabular-nums }

.history td { padding-block: 0.5rem }
.ending { display: grid; justify-items: start; gap: 0.15rem }
.cuts { margin: 0; padding: 0; list-style: none }
.cuts li { margin: 0 }
.edge-share { display: flex; align-items: center; justify-content: end; gap: 0.5rem }
.edge-share .share-bar { position: relative; width: 9rem }
.edge-share .mark { border-left: 1px solid var(--foreground) }
.edge-share .figure { min-width: 3rem; text-align: end }

dialog.roomy { width: 38rem }
.help { outline: none }
.help dl { display: block; margin: 0 }
.help dt { font-weight: 600; color: var(--foreground); font-size: 1em }
.help dd { margin: 0 0 0.75rem; color: var(--muted-foreground) }

.job-rows { display: grid; gap: 0.4rem }
.job-rows > button { justify-self: start }
.job-row { display: grid; grid-template-columns: minmax(0, 2.2fr) minmax(0, 1fr) minmax(0, 1.2fr) minmax(0, 0.9fr) 2.25rem; align-items: end; gap: 0.4rem }
.job-row input { width: 100%; min-width: 0 }

.outcomes { display: grid; grid-template-columns: repeat(auto-fit, minmax(12rem, 1fr)); gap: 0.5rem; align-items: stretch }
.outcomes label { display: flex; align-items: start; gap: 0.6rem; margin: 0; padding: 0.65rem 0.75rem; border: 1px solid var(--border); border-radius: var(--radius); cursor: pointer }
.outcomes label:has(:checked) { border-color: var(--gold); box-shadow: 0 0 0 1px var(--gold) }
.outcomes input { flex: none; margin-top: 0.15rem }
.outcomes small { display: block; color: var(--muted-foreground) }

@media (max-width: 56rem) {
  .bench { grid-template-columns: minmax(0, 1fr) }
}

@media (max-width: 40rem) {
  .top-bar { gap: 0 }
  .top-bar .name { font-size: 0.95rem }
  .top-bar > button { width: 2.4rem; padding-inline: 0 }
  .card { padding: 1rem }
  .rack [role=tab] { width: 9.1rem }
  .standing { gap: 1rem }
  .insert { width: 3.75rem }
  .figures { gap: 0.25rem 1.1rem }
  .figures dd { font-size: 1.4rem; line-height: 2.5rem }
  .figures #used { font-size: 2.25rem }
  .jobs li { grid-template-columns: minmax(0, 1fr) auto auto }
  .jobs .cut { grid-area: 2 / 1 }
  .jobs :is(.share, button) { grid-row: span 2 }
  .plot text { font-size: 15px }
  .history td { padding-block: 0.2rem }
  .cuts .muted { display: block }
  .edge-share .share-bar { flex: 1; width: 6rem }
  .edge-share { justify-content: start }
}
