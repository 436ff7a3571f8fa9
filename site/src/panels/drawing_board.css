fieldset { display: grid; gap: 0.4rem; min-width: 0; margin: 0; padding: 0; border: 0 }
legend { margin-bottom: 0.25rem; padding: 0; font: 700 1.05rem var(--font-heading) }
p, small { color: var(--faded); font-size: 0.76rem; line-height: 1.35 }

.dam { flex: 1 1 13rem; align-content: start }
.height { display: flex; align-items: center; gap: 0.6rem }
.height input { flex: 1; min-width: 0 }
.height b { width: 3.1rem; font: 700 1.4rem var(--font-heading); text-align: right; white-space: nowrap }
#dam-note { min-height: 2.7em }

.marks p { display: flex; justify-content: space-between; gap: 0.5rem }
.marks p b { color: var(--ink) }
.mark { display: flex; align-items: center; gap: 0.35rem; min-height: 24px; font-size: 0.86rem; white-space: nowrap }
.mark input { margin: 0 }
.mark small { margin-left: auto }

.wheels { flex: 1 1 18rem; grid-template-columns: 1fr 1fr }
.works { flex: 1.5 1 27rem; grid-template-columns: repeat(3, 1fr) }

.choice {
  position: relative;
  display: grid;
  justify-content: stretch;
  gap: 0;
  padding: 0.35rem 0.5rem;
  border: 1px solid var(--rule);
  border-radius: var(--radius);
  background: var(--paper);
  text-align: left;
}
.choice:hover:enabled { border-color: var(--faded) }
.choice:disabled { opacity: 0.55 }
.choice[aria-pressed="true"] { background: #fff3cd; box-shadow: 0 0 0 2px var(--ink) }
svg { position: absolute; top: 0.2rem; right: 0.25rem; width: 1.5rem }
.money { display: flex; justify-content: space-between; margin-top: 0.2rem; font-size: 0.76rem }
.gain { font-weight: 700 }

@media (max-width: 520px) {
  .works { grid-template: repeat(3, 1fr) / 1fr 1fr; grid-auto-flow: column }
}
