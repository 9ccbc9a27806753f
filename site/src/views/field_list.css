header { display: flex; flex-wrap: wrap; align-items: center; justify-content: space-between; gap: 0.5rem 1rem }
header p { flex: 1 1 20rem }
.name { padding-block: 0.3rem; overflow-wrap: anywhere }
.name .muted { font-size: 0.82rem; font-weight: 400 }
