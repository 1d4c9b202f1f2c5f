// How a program talks to test/memory.py, which sends it passwords and searches its memory for them.

pub const password_size = 64

pub fn read_password(edit room: [u8]) -> Int {
  :ok(size) = Stdin.read_into(edit room) else panic("the script sends a password")
  size
}

// Names a stage, and waits until the script has searched.
pub fn pause(stage: Str) {
  Console.print(stage)
  :ok(_) = Stdin.read(1) else panic("the script answers each stage")
}
