.heading { display: grid; gap: 0.5rem; align-content: start }
h1, p { margin: 0 }
.description { max-width: 46rem }
