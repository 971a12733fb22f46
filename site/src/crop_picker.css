.crop-picker :global(input) { width: 100% }
.crop-picker :global([role=listbox]) { grid-template-columns: repeat(auto-fill, minmax(8.5rem, 1fr)); align-content: start; gap: .3rem; height: min(26rem, 50dvh); max-height: none; padding: 0 .7rem .7rem; overflow-y: auto }
.crop-picker :global([role=option]) { border: 1px solid var(--border); border-radius: 1rem }
.family-heading { display: flex; gap: .6rem; align-items: center; grid-column: 1 / -1; margin-top: .7rem }
