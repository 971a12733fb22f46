.crop-list { display: grid; gap: .5rem; margin: 0; padding: 0; list-style: none }
.crop-list:empty { display: none }
li { margin: 0 }
li .row { --gap: .25rem }
li strong { margin-inline-end: auto; font-weight: 550 }
li p { margin: 0; padding-inline-start: 1.05rem; font-size: .85rem; line-height: 1.35; overflow-wrap: anywhere }
h3 { padding-top: 1rem; border-top: 1px solid var(--border) }
