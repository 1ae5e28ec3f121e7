.field { display: grid; gap: 0.25rem; align-content: start }
small { line-height: 1.3 }
.refusal { color: var(--conflict); font-size: 0.88rem; font-weight: 600 }
