.room { display: grid; grid-template: "next invite" auto "setup talk" 1fr / minmax(0, 1fr) 20rem; gap: 1.5rem }
.setup { grid-area: setup; display: grid; grid-template-columns: minmax(0, 1fr); align-content: start; gap: 1.5rem }
.talk { grid-area: talk; display: grid; grid-template: auto minmax(0, 1fr) / minmax(0, 1fr); gap: .5rem; height: 26rem }
.invite { grid-area: invite; display: grid; gap: .25rem }
.room-code { padding: 0; background: none; font-size: 1.4rem; letter-spacing: .08em; color: var(--primary-text) }

@media (width < 62rem) {
  .room { grid-template: "next" "invite" "setup" "talk" / minmax(0, 1fr); gap: 1rem }
  .talk { height: 18rem }
}
