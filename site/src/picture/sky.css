.sky { transition: fill 1.4s }
.orb { transition: transform 1s ease-in-out }
.cloud { fill: #fff; opacity: 0.55 }

.wash { fill: transparent; transition: fill 1.6s; pointer-events: none }
.wash.freshet { fill: #1d9a6c14 }
.wash.drought { fill: #f0a82e26 }
.wash.night { fill: #101c4a59 }

.time {
  position: absolute;
  inset: auto auto 1.3cqw 1.3cqw;
  display: grid;
  gap: 0.7em;
  color: #f6ecd8;
  font-size: max(12px, 0.92cqw);
}
.clock, .seasons { display: flex; align-items: center; gap: 0.5em }
.clock input { flex: 1; width: 8em; min-width: 0; filter: hue-rotate(35deg) brightness(2.3) }
.clock p { width: 11.5em; line-height: 1.25; white-space: nowrap }
.hours { display: block }

button {
  min-height: 2.3em;
  height: auto;
  padding: 0 0.7em;
  border: 1px solid #f6ecd855;
  background: #0002;
  box-shadow: none;
  color: inherit;
  font-size: inherit;
}
button[aria-pressed="true"] { background: #f6ecd8; color: var(--ink) }
:focus-visible { outline-color: #fff }

/* Where the picture scrolls, these would cover the lower mills. */
@media (max-width: 1119px) {
  .time { position: static; padding: 0.6rem 1rem; background: #5b4736 }
}
