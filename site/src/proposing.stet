// What the controls say in a draft, where an order that would finish the turn proposes it instead.
import icons { Icon }
import widgets/dialog
import ../../share/board { Board }
import ../../share/play { Order, Play }
import ./helm
import ./turn_card { OrderLabel }
import ./words

pub view DraftLabel(order: Order) {
  match order {
    :hide(bank) => "Propose: hide in {bank.title}"
    :land => {
      <Icon name={icons.anchor}/>
      "Propose: land"
    }

    // A phone has no room for both the icon and the longer words.
    :search(bank) => "Propose: search {bank.title}"
    :end_turn => "Propose: end turn"
    else => <OrderLabel order={order}/>
  }
}

pub fn target_name(board: Board, order: Order) -> Text {
  match order {
    :hide(bank) => "Propose hiding the boat in {bank.title}"
    :search(bank) => "Propose searching the fog at {board.fog.of(bank).label()}"
    else => helm.target_name(board, order)
  }
}

// Proposing a search asks first, as making one does.
pub fn is_confirmed(play: Play, order: Order) -> Bool {
  :search(bank) = order else return true
  warning = words.search_warning(play, bank, subject: "If it's played, this")
  await dialog.confirm("Propose searching {bank.title}?", warning, accept: "Propose")
}
