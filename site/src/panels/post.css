section {
  display: flex;
  flex-wrap: wrap;
  gap: 1.2rem 2rem;
  max-width: 66rem;
  min-height: 17.5rem;
  margin: auto;
  padding: 1.3rem 1.2rem;
}

.letter {
  display: grid;
  flex: 3 1 22rem;
  gap: 0.6rem;
  padding: 1.2rem 1.8rem;
  background: #fffdf6;
  box-shadow: 0 3px 14px #4a361c44;
  rotate: -0.5deg;
  animation: arrive 0.5s ease-out;
}
.letter p { font: italic 1.2rem/1.5 var(--font-heading) }
.signature { display: flex; align-items: center; justify-content: end; gap: 0.8rem }

.seal {
  display: grid;
  place-items: center;
  width: 2.7rem;
  height: 2.7rem;
  border: 4px double #fff6;
  border-radius: 48% 52% 55% 45%;
  background: var(--miller);
  color: #fff;
}

@keyframes arrive { from { translate: 0 1.5rem; rotate: 2deg } }
