.standing {
  display: grid;
  grid-template-columns: repeat(auto-fit, minmax(min(22rem, 100%), 1fr));
  gap: 1.5rem 3.5rem;
  align-items: center;
}

.verdict { display: grid; gap: 0.4rem; justify-items: start }
.verdict h2 { font-size: 1.45rem; margin: 0 }
.verdict p { margin: 0 }

.reach { width: 100%; margin: 0 }
.reach figcaption { display: flex; justify-content: space-between; gap: 1rem; font-size: 0.8rem; font-weight: 600 }
.track { position: relative; height: 0.6rem; margin-block: 1.5rem 1.3rem; background: var(--muted) }
.behind, .ahead { position: absolute; inset-block: 0; transition: width 0.4s }
.behind { left: 0; background: var(--pencil) }
.ahead { right: 0; background: var(--primary) }
.mark { position: absolute; inset-block: -0.25rem; translate: -50%; transition: left 0.4s }
.mark span { position: absolute; left: 50%; translate: -50%; font-size: 0.72rem }
.tie { width: 2px; background: var(--foreground) }
.tie span { top: 100% }
.now { width: 1.1rem; border: 3px solid var(--foreground); border-radius: 50%; background: var(--card) }
.now span { bottom: calc(100% + 3px); font-weight: 600 }

.bars ol { display: grid; gap: 0.5rem; margin: 0; padding: 0; list-style: none }
.bars li { display: grid; grid-template-columns: 1fr auto; gap: 0.1rem 1rem; margin: 0 }
.bar { grid-column: 1 / -1; display: flex; height: 0.6rem; background: var(--muted) }
.bar div { transition: width 0.4s }
.firm { background: var(--primary) }
.loose {
  background: repeating-linear-gradient(135deg, var(--primary) 0 15%, transparent 15% 50%) 0 0 / 7px 7px;
}
.legend { display: flex; gap: 1.25rem; margin: 0.75rem 0 0; font-size: 0.8rem; color: var(--muted-foreground) }
.legend i { display: inline-block; width: 1rem; height: 0.6rem; margin-inline-end: 0.4rem }
