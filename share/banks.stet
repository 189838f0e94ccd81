// The three banks of fog.

pub table Bank | title: Str {
  haar         | "Haar"
  murk         | "Murk"
  wisp         | "Wisp"
}

// One value for each bank.
pub data PerBank<T> { haar: T, murk: T, wisp: T }

pub fn each_bank<T>(value_for: fn(Bank) -> T) -> PerBank<T> {
  PerBank { haar: value_for(:haar), murk: value_for(:murk), wisp: value_for(:wisp) }
}

pub fn PerBank.of<T: Copy>(self, bank: Bank) -> T {
  match bank {
    :haar => @haar
    :murk => @murk
    :wisp => @wisp
  }
}

pub fn PerBank.set<T>(edit self, bank: Bank, take value: T) {
  match bank {
    :haar => @haar = value
    :murk => @murk = value
    :wisp => @wisp = value
  }
}
