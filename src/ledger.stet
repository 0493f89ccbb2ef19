// A day's sugar accounts.
import json { Json }
import ./sugar { Mg }

pub data Ledger is Json {
  made: Mg = 0,
  upkeep: Mg = 0,
  roots: Mg = 0,
  shoots: Mg = 0,
  fruit: Mg = 0,
}

pub spec fn Ledger.growth(self) -> Int { @roots + @shoots + @fruit }

// Far more than a day's accounts come to, and far less than would overflow.
pub spec fn Ledger.is_in_bounds(self) -> Bool { @made + @spent() <= 1 << 40 }

pub spec fn Ledger.spent(self) -> Int { @upkeep + @growth() }
