.steps > div, .bottom-line .figures-list > :global(div) { padding: 0.05rem 0 }
.steps ~ :global(.put-back) { margin-block: 0.2rem; font-size: 0.76rem; line-height: 1.3 }

/* However long the bill is, its last figures and its button stay in the window. */
.bottom-line {
  position: sticky;
  bottom: 0;
  display: grid;
  gap: 0.2rem;
  margin: 0.1rem -0.9rem 0;
  padding: 0.15rem 0.9rem 0.45rem;
  border-top: 1px solid var(--faded);
  border-radius: 0 0 var(--radius) var(--radius);
  background: var(--paper);
  container-type: scroll-state;
}

@container scroll-state(stuck: bottom) {
  .bottom-line > dl::before {
    content: "More of the bill below ↓" / "";
    position: absolute;
    inset: auto 0 100%;
    padding-top: 0.5rem;
    background: linear-gradient(transparent, var(--paper) 45%);
    color: var(--faded);
    font-size: 0.72rem;
    line-height: 1.2;
    text-align: center;
  }
}

.bottom-line p { line-height: 1.25 }
#first-chance { font-size: 0.76rem }
