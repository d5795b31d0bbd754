// The state of the whole program. This module knows nothing about drawing.
import ./attempt { Attempt }
import ./towers { Contract, contracts }

pub type Screen = menu | job

// There's an attempt for each contract, so that going back to the menu loses nothing.
pub type App {
  pub screen: Screen = :menu,
  pub is_help_open: Bool = false,
  pub has_just_waited: Bool = false,  // whether the last key was Enter or Space, at a job
  pub readonly chosen: Size = 0,
  pub attempts: List<Attempt>,
}

pub fn App.new() -> App {
  App { attempts: contracts.map(contract => Attempt.new(contract.tower)) }
}

pub fn App.contract(self) -> Contract { contracts[@chosen] }

pub fn App.attempt(self) -> edit Attempt { @attempts[@chosen] }

// Moves along the menu, which wraps around.
pub fn App.choose_next(edit self, step: Int) {
  @chosen = (@chosen + step).floor_mod(contracts.size)
}
