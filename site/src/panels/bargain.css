.offer { padding: 0.6rem 0.9rem; border: 1px solid var(--rule); border-radius: var(--radius); background: var(--paper) }
.terms { color: var(--faded) }
.amount { display: flex; align-items: center; gap: 1rem; margin-block: 0.3rem }
.amount input { flex: 1; min-width: 0 }
.amount b { width: 5rem; font: 700 1.3rem var(--font-heading); text-align: right }
