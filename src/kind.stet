// How the pool treats a byte.
pub type Kind = ordinary | secret

// What a dump is told about a byte. Only an ordinary one comes with its value.
pub type Cell = ordinary(u8) | secret
