.imported { display: flex; align-items: start; justify-content: space-between; gap: 0.5rem }
.imported button { flex: none }
