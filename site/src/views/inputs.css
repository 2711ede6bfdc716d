.votes { display: grid; gap: 0.4rem; width: 100%; max-width: 26rem }
label { display: flex; align-items: center; justify-content: space-between; gap: 0.75rem; font-weight: 400 }
.votes span { overflow-wrap: anywhere }
.votes input, .cast input { flex: none; width: 7rem; font-family: var(--font-figures); text-align: end }
.cast span { font-weight: 500 }
.cast small { display: block; font-weight: 400; color: var(--muted-foreground) }
.initials { flex: none; margin-inline-end: auto; white-space: nowrap }
.initials input { flex: none; width: 4.5rem }

@media (width < 30rem) {
  .initials { flex-basis: 100%; justify-content: start }
}
