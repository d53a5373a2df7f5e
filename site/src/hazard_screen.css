.heading { display: grid; gap: 0.5rem; align-content: start }
h1, p { margin: 0 }
.byline > small { margin-inline-end: auto }
.description { max-width: 46rem }

.body { display: grid; gap: 1rem 2.5rem; grid-template-columns: minmax(0, 1fr); align-items: start; padding-block-start: 0.75rem }

@media (min-width: 60rem) { .body { grid-template-columns: minmax(0, 1fr) 18rem } }
@media print { button { display: none } }
