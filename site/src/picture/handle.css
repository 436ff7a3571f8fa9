.handle {
  position: absolute;
  display: grid;
  place-items: center;
  width: 26px;
  height: 26px;
  border: 1.5px solid var(--ink);
  border-radius: 50%;
  background: #ffd766;
  box-shadow: 0 2px 5px #0006;
  translate: -50% -50%;
  cursor: ns-resize;
  touch-action: none;
  user-select: none;
}

span {
  position: absolute;
  inset: auto calc(100% + 3px) 55% auto;
  padding: 0 0.55em;
  border-radius: 1em;
  background: #2c241bdd;
  color: #fff;
  font-size: 11px;
  white-space: nowrap;
  pointer-events: none;
}
