.unread { display: flex; flex-wrap: wrap; align-items: center; gap: 8px }
p { flex: 1 1 20rem; margin: 0 }
