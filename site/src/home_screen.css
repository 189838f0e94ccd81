.rooms {
  display: grid;
  grid-template-columns: repeat(auto-fill, minmax(17rem, 1fr));
  gap: 1rem;
  padding: 0;
  list-style: none;
}

.room-card { display: grid; gap: .4rem; height: 100%; color: inherit; text-decoration: none; overflow-wrap: anywhere }
.room-card:hover { border-color: var(--primary) }
