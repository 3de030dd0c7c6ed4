.trays {
  display: grid;
  grid-template-columns: repeat(auto-fit, minmax(min(17rem, 100%), 1fr));
  gap: 1rem;
  align-items: start;
}
.trays h2 { display: flex; justify-content: space-between; margin-bottom: .4rem; font-size: 1.2rem }
.count { color: var(--primary-text) }
.age { white-space: nowrap }
