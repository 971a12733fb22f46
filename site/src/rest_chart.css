.rest-chart :global(td.year) { width: 10%; min-width: 5.5rem; padding: .25rem 1px }
.rest-chart :global(th:not(:first-child)) { text-align: center }
.mark { display: grid; place-content: center; min-height: 2.3rem; padding: 0 .3rem; border-radius: 6px; font-size: .8rem; line-height: 1.15; text-align: center; white-space: normal }
.crop { background: color-mix(in srgb, var(--family) 62%, white); color: #221a10; font-weight: 500 }
.planned { border: 2px dashed var(--family); background: none; color: inherit }
.planned.clash { text-decoration: line-through }
.rest { --stripe: color-mix(in srgb, var(--family) 18%, transparent); background: repeating-linear-gradient(135deg, var(--stripe) 0 6px, transparent 6px 12px); color: var(--muted-foreground) }
