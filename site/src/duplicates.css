.duplicate { display: grid; gap: 0.375rem }
.duplicate > * { margin: 0 }
.duplicate h2 { font-size: 1.375rem }
