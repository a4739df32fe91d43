.map, .map-key {
  --asphalt: light-dark(#2c2f33, #0b0c0d);
  --gravel: light-dark(#dcc9a3, #7a6a4c);
  --pebble: light-dark(#b9a275, #5d5038);
  --paint: #f6c945;
  --unsigned: light-dark(#eeeadf, #2e2c28);
  --signed: light-dark(#bfe5c8, #1d5236);
  --declined: light-dark(#f7d9d3, #552a25);
  print-color-adjust: exact;
}

.map { --lot-height: 7rem; --road-height: 3rem; padding-top: .75rem }
.map-lots { display: flex }
.map-lot { container-type: inline-size; flex: none }

.parcel {
  position: relative;
  display: grid;
  grid-template-columns: minmax(0, 1fr);
  align-content: center;
  justify-items: center;
  gap: .125rem;
  height: var(--lot-height);
  margin: 0 min(1.5px, 8cqw) 4px;
  border-bottom: 3px solid transparent;
  border-radius: .5rem .5rem .125rem .125rem;
  background: var(--unsigned);
  color: var(--muted-foreground);
  white-space: nowrap;
  transition: background-color .4s;
}

.parcel small { font-size: .75rem }
.parcel :global(svg) { width: min(1.375rem, 70cqw); height: 1.375rem }
.is-signed .parcel { background: var(--signed); color: light-dark(#0d4a2c, #d3f3dd) }
.is-declined .parcel, .is-withdrawn .parcel { background: var(--declined); color: light-dark(#86281b, #f8d2cb) }
.is-paved .parcel { border-bottom: 3px solid light-dark(var(--asphalt), #8b8f94) }
.is-mine .parcel { box-shadow: inset 0 0 0 2px var(--foreground) }

.you {
  position: absolute;
  z-index: 1;
  top: -.625rem;
  left: 50%;
  translate: -50%;
  padding: 0 .4rem;
  border-radius: 1rem;
  background: var(--foreground);
  color: var(--background);
  font-size: .75rem;
  font-weight: 600;
}

/* A narrow lot drops its labels, which are still in its tooltip and in the table. */
@container (width < 3.25rem) { .parcel small { visibility: hidden } }
@container (width < 1.125rem) { .parcel b { visibility: hidden } }
@container (width < .875rem) { .parcel :global(svg) { visibility: hidden } }

.roadway { height: var(--road-height) }
.roadway:has(.paving) { margin-bottom: 1.875rem }

.roadway, .map-key .gravel {
  background:
    radial-gradient(circle at 30% 30%, var(--pebble) 1px, transparent 1.5px) 0 0 / 11px 9px,
    radial-gradient(circle at 70% 60%, var(--pebble) 1px, transparent 1.5px) 0 0 / 17px 14px,
    var(--gravel);
}

.paving {
  position: relative;
  height: 100%;
  transition: margin .6s, width .6s;
  border-block: 2px solid light-dark(var(--asphalt), #8b8f94);
  background:
    linear-gradient(90deg, transparent 20%, var(--paint) 0 80%, transparent 0) 0 50% / 2rem 3px round no-repeat,
    var(--asphalt);
}

.map-measure {
  position: absolute;
  inset: calc(100% + .75rem) 0 auto;
  display: flex;
  align-items: center;
  justify-content: center;
  height: .875rem;
  border-inline: 2px solid;
  background: linear-gradient(currentColor 0 0) center / 100% 2px no-repeat;
}

.map-measure span { padding: 0 .5rem; background: var(--card); font-weight: 650; white-space: nowrap }

.map-key { display: flex; flex-wrap: wrap; gap: .25rem 1.25rem; margin: 0; padding: 0; color: var(--muted-foreground); font-size: .8125rem; list-style: none }
.map-key li { display: flex; align-items: center; gap: .375rem; margin: 0 }
.map-key i { width: .875rem; height: .875rem; border: 1px solid var(--border); border-radius: 3px; background: var(--unsigned) }
.map-key .is-signed { background: var(--signed) }
.map-key .is-declined { background: var(--declined) }
.map-key .asphalt { background: var(--asphalt) }

/* The list of petitions has a small drawing of each. */
:global(.road-card) .map { --lot-height: 1.75rem; --road-height: 1.25rem }
:global(.road-card) .parcel { border-radius: .25rem .25rem 0 0; margin-bottom: 2px }
:global(.road-card) .parcel :is(b, small), :global(.road-card) .parcel :global(svg) { display: none }

@media (width < 40rem) { .map { --lot-height: 5rem; --road-height: 2rem } }
@media (prefers-reduced-motion) { .paving { transition: none } }
