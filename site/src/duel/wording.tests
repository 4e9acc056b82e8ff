import ../rules/rival { Level }
import ./seats { Seats }

expect verdict(Score { red: 9, blue: 8 }, :here(Seats {})) == "You win by 1 pixel"

expect verdict(Score { red: 1, blue: 8 }, :here(Seats { rival: Level.master }))
  == "The Master wins by 7 pixels"

expect verdict(Score { red: 9, blue: 7 }, :here(Seats { rival: none })) == "Red wins by 2 pixels"
expect verdict(Score { red: 8, blue: 8 }, :here(Seats {})) == "It's a draw"
expect verdict(Score { red: 1, blue: 8 }, :by_link(:blue)) == "You win by 7 pixels"
expect verdict(Score { red: 1, blue: 8 }, :by_link(:red)) == "Your friend wins by 7 pixels"
expect forecast(Score { red: 8, blue: 8 }) == "It would be level."

const blunder = Move {
  number: 3,
  player: :red,
  pixel: 29,
  is_erasure: false,
  gain: -4,
  without: Score { red: 5, blue: 5 },
}

expect news(blunder, :here(Seats {})) == "You drew (2, 2), a swing of 4 to Blue."

expect news(Move { ..blunder, gain: 0 }, :here(Seats { rival: none }))
  == "Red drew (2, 2), and the lead didn't move."

expect hindsight(blunder)
  == "One pixel made the difference. Without edit 3, it would have been a draw."
