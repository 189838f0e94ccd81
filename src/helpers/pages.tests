// Opening a game's page, pressing its controls, and reading back what it shows.
import test_tabs { BrowserTab, css }
import server/scenarios { TestClient, becomes_true, wait }
import ./friends { Friends }

pub fn game_tab(group: Friends, player: TestClient) -> BrowserTab {
  player.open_tab(group.game_address())
}

// Each player's page of the game, and then their page of "Your rooms".
pub fn game_and_rooms_tabs(group: Friends, players: [TestClient]) -> List<BrowserTab> {
  players.flat_map(player => [game_tab(group, player), player.open_tab("/")])
}

// The page ignores a click on what another player has only just caused to be drawn, so this waits
// first. It then leaves a moment for the other pages to catch up.
pub fn press(tab: BrowserTab, targets: [Str]) {
  wait(2s)
  for target in targets { tab.click(target) }
  wait(1s)
}

pub fn take_turn(tab: BrowserTab, targets: [Str]) {
  expect becomes_true(2s, () => tab.title().starts_with("Your turn"))
  press(tab, targets)
}

pub table Audience | title: Str  | field: Str {
  side             | "Side chat" | "Message to your side"
  room             | "Room chat" | "Message to the room"
}

// This finds the chat's tab even if its label also counts unread messages.
pub fn open_chat(tab: BrowserTab, audience: Audience) {
  tab.click(css("[role=tab]", showing: audience.title))
}

// What the drawing says of each bank, and then the cutter.
pub fn pieces(tab: BrowserTab) -> List<Text> {
  [".bank.bank-haar", ".bank.bank-murk", ".bank.bank-wisp", ".square:has(.cutter)"].map(piece => {
    tab.name_of(css(piece))
  })
}

// Who a room's screen lists as smuggling, on patrol and watching.
pub fn teams(tab: BrowserTab) -> List<Text> {
  ["smugglers", "patrol", "watching"].map(side => tab.texts(css(".side-{side} .name")).join(" "))
}

pub fn expect_line(tabs: [BrowserTab], last_action: Str) {
  for tab in tabs {
    expect tab.texts(css(".last-action")) == ["Last action: {last_action}"]
  }
}
