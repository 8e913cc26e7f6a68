// Counts the tries of messages that are under way, and can keep any more from starting.

pub type Gate { is_shut: Bool = false, inside: Size = 0 }

pub fn Gate.new() -> Gate { Gate {} }

pub fn Gate.set_shut(edit self, is_shut: Bool) { @is_shut = is_shut }

pub fn Gate.try_enter(edit self) -> Bool {
  if @is_shut { return false }
  @inside += 1
  true
}

pub fn Gate.leave(edit self) { @inside -= 1 }

pub fn Gate.is_empty(self) -> Bool { @inside == 0 }
