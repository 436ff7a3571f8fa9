section {
  display: grid;
  justify-items: center;
  gap: 0.3rem;
  padding: 1.5rem;
  outline: 3px double #fff7;
  outline-offset: -0.7rem;
  background: var(--miller);
  color: #fff;
  text-align: center;
}

h2 { font-size: 2.2rem; font-style: italic }
p { font: 1.15rem var(--font-heading) }
button, button:hover { margin-top: 0.6rem; background: var(--paper); color: var(--ink) }
