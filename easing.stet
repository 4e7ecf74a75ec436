// Lets the difficulty come down while an event is overdue.
import ./limits { Positive }

pub type MaxSteps = Int where 1 <= it <= 64
pub type Index = Int where it >= 0

pub data Easing {
  after: Positive,           // The wait that earns one step down.
  max_steps: MaxSteps = 64,  // The most steps in one wait.
  from: Index = 0,           // The first event that's eased.
}
