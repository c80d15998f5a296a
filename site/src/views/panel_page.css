.toolbar { display: flex; gap: 12px; align-items: start; justify-content: space-between }
.toolbar > button { flex: none; min-width: 104px }
