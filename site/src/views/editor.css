.panel { scroll-margin-top: 4.5rem }
.tools { display: flex; flex: 0 1 20rem; gap: 0.25rem }
.tools input { flex: 1; width: 0; min-width: 0 }
