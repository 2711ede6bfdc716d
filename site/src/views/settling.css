form { max-width: none; gap: 0.75rem }
form p { margin: 0 }
textarea { min-height: 3.5rem }
footer { justify-content: end; align-items: center }
footer button { max-width: 100%; height: auto; white-space: normal }
.quote { justify-self: start; margin: 0 }

.options { display: grid; grid-template-columns: repeat(auto-fit, minmax(11rem, 1fr)); gap: 0.6rem }
.options legend { font-size: 1.05rem; font-weight: 700 }
.options label { margin: 0; padding: 0.6rem 0.75rem; border: 1px solid var(--border); border-radius: var(--radius); cursor: pointer }
.options label:has(:checked) { box-shadow: 0 0 0 2px var(--primary) }
.options small { display: block; color: var(--muted-foreground) }
.preview { font-weight: 600; color: var(--primary-text) }

.settled { display: flex; flex-wrap: wrap; align-items: center; justify-content: space-between; gap: 1rem }

/* This is the clerk's rubber stamp. */
.settled strong {
  padding: 0.35rem 0.8rem;
  border: 4px double;
  border-radius: 0.3rem;
  color: light-dark(#23703f, #7fd19b);
  letter-spacing: 0.06em;
  text-transform: uppercase;
  rotate: -1.5deg;
}
