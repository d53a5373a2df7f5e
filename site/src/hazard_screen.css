.heading { display: grid; gap: 0.5rem; align-content: start }
.description { max-width: 46rem }
