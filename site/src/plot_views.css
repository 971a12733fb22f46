.crop-list { display: grid; gap: .5rem; margin: 0; padding: 0; list-style: none }
.crop-list:empty { display: none }
li { margin: 0 }
li .row { --gap: .25rem }
li strong { display: flex; align-items: baseline; margin-inline-end: auto; font-weight: 550 }
li p { margin: 0; padding-inline-start: 1.05rem; font-size: .85rem; line-height: 1.35; overflow-wrap: anywhere }
.memory-heading { padding-top: 1rem; border-top: 1px solid var(--border) }

.plot-cards { display: grid; grid-template-columns: repeat(auto-fill, minmax(min(17rem, 100%), 1fr)); gap: .75rem }
.plot-card { --gap: .6rem; align-content: start; padding: .9rem 1rem; border: 1px solid transparent; border-radius: var(--radius); background: var(--muted) }
.plot-card.tended { border-color: var(--primary); background: var(--card) }
.plot-card h3 { font: 600 1.25rem var(--font-heading) }
