.room-code { padding: 0; background: none; font-size: 1.4rem; letter-spacing: .08em; color: var(--primary-text) }

.room { display: grid; grid-template: "next company" auto "setup company" 1fr / minmax(0, 1fr) 20rem; gap: 1.5rem }
.setup { grid-area: setup; display: grid; grid-template-columns: minmax(0, 1fr); align-content: start; gap: 1.5rem }
.company { grid-area: company; display: grid; align-content: start; gap: 1rem }
.talk { display: grid; grid-template: auto minmax(0, 1fr) / minmax(0, 1fr); gap: .5rem; height: 24rem }
h1 { overflow-wrap: anywhere }

@media (width < 62rem) {
  .room { grid-template: "next" "setup" "company" / minmax(0, 1fr) }
}
