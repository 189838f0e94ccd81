// A short game, which shows newcomers how it goes.
import ../../share/banks { Bank }
import ../../share/board { Move }
import ../../share/known { Known }
import ../../share/play { Play }
import ../../share/sea { Square, all_squares }
import ../../share/secret { Secret }

const moves: List<Move> = [
  drift(:haar, "B2"), drift(:murk, "D2"), drift(:wisp, "F2"), :end_turn, sail("D5"), :end_turn,
  drift(:haar, "B3"), drift(:murk, "D3"), drift(:wisp, "F3"), :end_turn, sail("D4"), :miss(:murk),
  drift(:haar, "C3"), drift(:murk, "E3"), drift(:wisp, "F4"), :end_turn, sail("C4"), :miss(:haar),
  drift(:haar, "B3"), drift(:murk, "E4"), drift(:wisp, "F5"), :end_turn, sail("D4"), :end_turn,
  drift(:haar, "B4"), drift(:murk, "E5"), drift(:wisp, "F6"), :end_turn, sail("D5"), :end_turn,
  drift(:haar, "B5"), drift(:murk, "E6"), drift(:wisp, "F7"), :end_turn, sail("D6"), :miss(:murk),
]

pub const game = Play { chart: :open_water, moves, stage: :over(:landed) }

// The boat starts in Haar. At midnight it crosses by way of Murk to Wisp, and stays there.
const track: List<Bank> = List.filled(13, Bank.haar) + [:murk] + List.filled(23, Bank.wisp)

pub const revealed = Known { play: game, secret: Secret { track } }

fn drift(bank: Bank, label: Str) -> Move { :drift(bank, square(label)) }
fn sail(label: Str) -> Move { :sail(square(label)) }

fn square(label: Str) -> Square {
  all_squares.first_where(it => it.label() == label) else panic("there's no such square")
}
