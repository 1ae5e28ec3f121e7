.field { display: grid; gap: 0.25rem; align-content: start }
small { line-height: 1.3 }
