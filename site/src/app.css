.page { max-width: 1680px; margin: auto }
main { position: relative; container-type: inline-size }
