// A publisher's credits. One credit pays for one page.
import server/store

// This is far more than anyone buys, and small enough that every JSON reader gets it exactly.
pub const max_credits = 1_000_000_000_000

pub type Credits = Int where 0 <= it <= max_credits

// Each credit that was purchased is either reserved, spent or available.
pub type Balance {
  pub readonly purchased: Credits = 0,
  pub readonly reserved: Credits = 0,
  pub readonly spent: Credits = 0,
}
  claim @reserved + @spent <= @purchased

pub Balance is store.Row
pub Balance is Equal

pub fn Balance.empty() -> Balance { Balance {} }

pub fn Balance.available(self) -> Credits {
  claim result >= 0 and result + @reserved + @spent == @purchased

  @purchased - @reserved - @spent
}

// Returns none if the total would be over `max_credits`.
pub fn Balance.topped_up(self, credits: Credits) -> Balance? {
  purchased = try Credits.of(@purchased + credits)
  Balance { ..self, purchased }
}

// Returns none if there aren't that many available.
pub fn Balance.reserving(self, credits: Credits) -> Balance? {
  claim (result is none) == (@reserved + @spent + credits > @purchased)

  if credits > @available() { return none }
  Balance { ..self, reserved: @reserved + credits }
}

// Ends a reservation. `charge` of it is spent, and the rest is available again.
pub fn Balance.settling(self, reservation: Credits, charge: Credits) -> Balance {
  require charge <= reservation <= @reserved

  Balance { ..self, reserved: @reserved - reservation, spent: @spent + charge }
}

// Makes credits that were spent available again.
pub fn Balance.giving_back(self, credits: Credits) -> Balance {
  require credits <= @spent

  Balance { ..self, spent: @spent - credits }
}
