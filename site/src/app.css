.page { max-width: 1680px; margin: auto }
main { position: relative; container-type: inline-size }
.alert { margin: 0.6rem 1.2rem }

.reports {
  display: grid;
  grid-template-columns: repeat(auto-fit, minmax(min(100%, 23rem), 1fr));
  gap: 1.2rem;
  padding: 0 1.2rem 1.5rem;
}
