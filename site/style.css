@import "stet/look";

/* The build works out the page's colors from this one, which is a lantern's. */
@palette { color: #f2b544; gray: cool }

:root {
  --font-heading: "Iowan Old Style", "Palatino Linotype", Palatino, Georgia, serif;
  --radius: 10px;
  --smugglers: #ff9a76;
  --patrol: #6db8ff;
}

/* The grays are a night sky's. The light ones are for paper. */
:root, .dark {
  --background: light-dark(#fff, #0a1220);
  --card: light-dark(#fff, #111d30);
  --popover: light-dark(#fff, #16243a);
  --muted: light-dark(#f1f4f9, #17263c);
  --secondary: light-dark(#e6ecf5, #1f314b);
  --accent: light-dark(#e6ecf5, #1f314b);
  --border: light-dark(#d9e1ed, #243752);
  --input: light-dark(#6f7d92, #7f91ab);
}

.side-smugglers { --side: var(--smugglers) }
.side-patrol { --side: var(--patrol) }
.side-watching { --side: var(--muted-foreground) }
.bank-haar { --bank: #d9d2f5 }
.bank-murk { --bank: #c5e8d8 }
.bank-wisp { --bank: #f6e6c4 }

/* A heading may have a room's or a player's name, which can be one long word. */
h1, h2, hgroup bdi { overflow-wrap: anywhere }

/* For text in a row that wraps. Its neighbors go to the next line before any of its words is split. */
.whole-words { flex: 1 1 min-content; min-width: 0; max-width: max-content; overflow-wrap: break-word }

.me { display: flex; align-items: center; gap: .5rem; color: inherit; text-decoration: none }
.me bdi { max-width: 30vw; overflow: hidden; text-overflow: ellipsis; white-space: nowrap }

.sign-in { width: 100%; max-width: 24rem; margin-inline: auto }
.signed-out { visibility: hidden }
.sign-in-again { width: 26rem; border: 0; background: none; box-shadow: none }
.sign-in-again[open] { display: grid; gap: 1rem }
.sign-in-again > .row { order: -1 }
.sign-in-again::backdrop { background: var(--background) }
.sign-in button { width: 100% }
