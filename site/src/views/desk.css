.desk { display: grid; grid-template-columns: minmax(0, 1fr); gap: 1.5rem; align-items: start }

@media (width > 56rem) {
  .desk { grid-template-columns: 18.5rem minmax(0, 1fr) }
}
