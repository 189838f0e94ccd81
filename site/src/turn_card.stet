// Says whose turn it is and what they can do, with the buttons for it.
import icons { Icon }
import ../../share/banks { Bank }
import ../../share/board { Side }
import ../../share/known { Known }
import ../../share/play { Order }
import ./words

// `label` is what an order's button shows, and `notes` go beside the title.
pub view TurnCard(
  known: Known,
  my_side: Side?,
  label: view(Order) = OrderLabel,
  notes: view() = view() {},
  on.order: Order,
) {
  live play = known.play
  live board = @play.board()
  live is_mine = my_side == @board.turn
  live may_end = @board.allows(:end_turn)

  <Card
    side={@board.turn}
    title={words.turn_title(@play, my_side)}
    text={words.advice(@play, my_side)}
    is_mine={@is_mine}
    notes={notes}
  >
    if @is_mine {
      <div class="row orders">
        for order in offered(known) key words.order_name(order) {
          <button class.primary={order is :land} on.click={await on.order(order)}>
            label(order)
          </button>
        }
        if @play.stage is not :hiding {
          <div class="row turn-end">
            <button
              class="ghost"
              disabled={not @play.can_take_back()}
              on.click={await on.order(:take_back)}
            >
              label(:take_back)
            </button>
            <button
              class="end"
              class.primary={@may_end}
              disabled={not @may_end}
              on.click={await on.order(:end_turn)}
            >
              label(:end_turn)
            </button>
          </div>
        }
      </div>
    }
  </Card>
}

// The orders that have a button only while they can be given.
fn offered(known: Known) -> List<Order> {
  (play, board) = (known.play, known.play.board())
  if play.stage is :hiding { return Bank.all.map(bank => Order.hide(bank)) }
  if board.turn is :patrol {
    return Bank.all.filter(bank => board.allows(:miss(bank))).map(bank => Order.search(bank))
  }

  secret = known.secret else return []
  boat = secret.boat() else return []
  slips = Bank.all.filter(bank => board.allows_slip(boat, bank)).map(bank => Order.slip(bank))
  if play.can_land(secret.track) { [Order.land] + slips } else { slips }
}

pub view OrderLabel(order: Order) {
  match order {
    :land => <Icon name={icons.anchor}/>
    :slip(_) => <Icon name={icons.eye_off}/>
    :search(_) => <Icon name={icons.flashlight}/>
    :take_back => <Icon name={icons.undo_2}/>
    else => {}
  }
  {words.order_name(order)}
}

// The frame of the turn's card, or of one that takes its place. The children are its buttons.
pub view Card(
  side: Side,
  title: Str,
  text: Str,
  is_mine: Bool = false,
  notes: view(),
  children: view(),
) {
  <div class="card turn side-{side.name}" class.mine={is_mine} tabindex="-1">
    <div role="status">
      <div class="title">
        <h2 class="whole-words">{title}</h2>
        notes()
      </div>
      <p>{text}</p>
    </div>
    children()
  </div>
}
