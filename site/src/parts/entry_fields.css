.piece-fields { display: grid; grid-template-columns: 1fr 6.5rem 3.5rem; gap: .6rem }
