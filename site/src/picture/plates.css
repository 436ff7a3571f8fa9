.site {
  position: absolute;
  display: block;
  padding: 8.3cqw 0.15cqw 0;
  border-radius: 0.6em;
  background: none;
  font-size: max(9.6px, 0.8cqw);
  line-height: 1.45;
  white-space: nowrap;
  cursor: pointer;
}
.site:hover { background: linear-gradient(transparent, #fff3) }

.plate {
  position: relative;
  display: grid;
  grid-template-columns: auto 1fr;
  border: 1.5px solid var(--miller);
  border-radius: 0.35em;
  background: var(--paper);
  color: var(--ink);
  text-align: center;
}
.miller-none .plate { border: 1.5px dashed #f6ecd888; background: #3d2f2066; color: #fff6e3 }
[aria-pressed="true"] .plate { box-shadow: 0 0 0 3px #ffd766, 0 3px 10px #0007 }

b { grid-column: 1 / -1; font-family: var(--font-heading); font-size: 1.2em }
.owner { padding: 0 0.25em; border-top-right-radius: 0.3em; background: var(--miller); color: #fff }
.figures { letter-spacing: -0.03em }
.vacant { grid-column: 1 / -1 }
.doomed { background: var(--loss); color: #fff; font-weight: 700 }

.change {
  position: absolute;
  inset: calc(100% + 4px) 8% auto;
  border-radius: 1em;
  background: #d9f2d0;
  color: var(--gain);
  font-weight: 700;
}
.change.worse { background: #ffdcd2; color: var(--loss) }

.has-plan {
  position: absolute;
  inset: auto auto calc(100% - 0.25em) -0.3em;
  padding: 0 0.5em;
  border: 1px solid var(--ink);
  border-radius: 0.3em;
  background: #ffd766;
  color: var(--ink);
  font-weight: 700;
  line-height: 1.25;
}
