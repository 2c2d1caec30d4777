// Everything that happens in the square. None of it needs a GPU.
import ./day { Day }

pub type World { pub readonly tick: Int = 0 }

pub fn World.new() -> World { World {} }

pub fn World.day(self) -> Day { Day.at(@tick) }

// Moves the world on by one tick.
pub fn World.step(edit self) { @tick += 1 }
