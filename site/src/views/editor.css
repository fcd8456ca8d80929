.tools { display: flex; flex: 0 1 20rem; gap: 0.25rem }
.tools input { flex: 1; width: 0; min-width: 0 }

footer { display: flex; flex-wrap: wrap; align-items: center; gap: 0.5rem; margin-top: auto; padding-top: 0.75rem; border-top: 1px solid var(--border) }
footer p { flex: 1 1 16rem }
