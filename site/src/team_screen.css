.stranded { display: flex; flex-wrap: wrap; align-items: center; gap: .75rem 1rem }
.stranded p { flex: 1 1 14rem; max-width: none; margin: 0 }
