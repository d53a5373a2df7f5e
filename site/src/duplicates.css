.duplicate { display: grid; gap: 0.375rem }
.duplicate > * { margin: 0 }
.duplicate h2 { font-size: 1.375rem }

/* A title and a place can be long, and the officer has to be able to read both. */
form :global([role=combobox]) { width: 100% }
form :global([role=option]) { max-width: min(24rem, 100vw - 2rem); padding-block: 0.5rem; white-space: normal; overflow-wrap: anywhere }
