// Lets the difficulty come down while an event is overdue.
import ./limits { Positive }

pub type MaxSteps = Int where 1 <= it <= 64
pub type Index = Int where it >= 0

pub data Easing {
  after: Positive,           // The wait that earns one step down.
  max_steps: MaxSteps = 64,  // The most steps in one wait.
  from: Index = 0,           // The first event that's eased.
}

// Returns how many steps down the event at `index` gets for its wait.
pub fn steps_for(easing: Easing?, index: Int, wait: u64) -> Int {
  claim result == steps_earned(easing, index, wait)

  Easing { after, max_steps, from } = easing else return 0
  if index < from { 0 } else { Int(min(wait / u64(after), u64(max_steps))) }
}

// There's one step for each full `after` in the wait, up to `max_steps`.
pub spec fn steps_earned(easing: Easing?, index: Int, wait: Int) -> Int {
  claim 0 <= result <= 64
  claim if easing is some(given) and index >= given.from and wait >= 0 {
    result * given.after <= wait
      and result <= given.max_steps
      and (result == given.max_steps or wait < (result + 1) * given.after)
  } else {
    result == 0
  }

  given = easing else return 0
  if index < given.from or wait < given.after { return 0 }
  min(wait / given.after, given.max_steps)
}
