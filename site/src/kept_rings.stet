// "Keep the fitted rings". A tab may never see the telescope bare, so her choice goes by how many
// stacks had been taken off it when she chose. After one more, its rings aren't those that she
// kept.
import ../../share/stacks { Need }
import ../../src/telescopes { ListedTelescope }

pub type Keeping =
  | off
  | keeps(take_offs_when_chosen: Int, fitted: Need)
  | taken_off(take_offs_when_chosen: Int)

// The last two arguments are from the finder's address, which has no count if she has only just
// chosen. If the telescope is already bare then, she chose the last stack that came off.
pub fn Keeping.new(
  telescope: ListedTelescope,
  is_on: Bool,
  take_offs_when_chosen: Int?,
) -> Keeping {
  if not is_on { return :off }
  when_chosen = take_offs_when_chosen else (telescope.take_offs - Int(telescope.fitting is none))
  match telescope.fitting {
    some(fitting) if when_chosen == telescope.take_offs => :keeps(when_chosen, fitting.stack.need)
    else => :taken_off(when_chosen)
  }
}

pub fn Keeping.take_offs_when_chosen(self) -> Int? {
  match self {
    :off => none
    :keeps(count, _) | :taken_off(count) => count
  }
}

// The need that the kept rings were fitted for. Its threads take the place of her own choice.
pub fn Keeping.fitted_need(self) -> Need? {
  if self is :keeps(_, fitted) { fitted } else { none }
}

pub view TakenOffWarning() {
  <p class="alert warning">
    "The fitted stack has been taken off. Switch off “Keep the fitted rings” to search again."
  </p>
}
