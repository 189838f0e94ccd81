.rooms {
  display: grid;
  grid-template-columns: repeat(auto-fill, minmax(19rem, 1fr));
  gap: 1.25rem;
  margin-bottom: 2rem;
  padding: 0;
  list-style: none;
}

.rooms li { margin: 0 }
.room-card { display: grid; grid-template-columns: 6rem 1fr; gap: 1rem; height: 100%; color: inherit; text-decoration: none }
.about { display: grid; place-content: start; justify-items: start; gap: .4rem; overflow-wrap: anywhere }
.about p { margin: 0 }
.room-card:hover { border-color: var(--primary) }
