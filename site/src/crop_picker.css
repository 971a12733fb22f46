.crop-picker :global(input) { width: 100% }
.crop-picker :global([role=listbox]) { display: flex; flex-flow: row wrap; align-content: start; gap: .3rem; height: min(26rem, 50dvh); max-height: none; overflow-y: auto }
.crop-picker :global([role=option]) { width: auto; border: 1px solid var(--border); border-radius: 1rem }
.family-heading { display: flex; gap: .6rem; align-items: center; width: 100%; margin-top: .7rem }
