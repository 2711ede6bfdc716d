.votes { display: grid; gap: 0.4rem; width: 100% }
label { display: flex; align-items: center; justify-content: space-between; gap: 0.75rem; font-weight: 400 }
.votes span { overflow-wrap: anywhere }
.votes input { flex: none; width: 7rem; font-family: var(--font-figures); text-align: end }
.initials { margin-inline-end: auto; white-space: nowrap }
.initials input { width: 4.5rem }
