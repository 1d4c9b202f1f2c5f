// How the pool treats a byte. Unvetted and secret bytes are *protected*: dumps mask them, and
// they're wiped when their last view goes.
pub type Kind = ordinary | unvetted | secret

// What vetting leaves a byte as.
pub spec fn Kind.vetted(self) -> Kind {
  if self == :secret { :secret } else { :ordinary }
}

// The two ways to change the kind of bytes that are already in the pool. To *mark* a byte
// always means to make it secret.
pub type Action = mark | vet

pub spec fn Kind.after(self, action: Action) -> Kind {
  match action {
    :mark => :secret
    :vet => @vetted()
  }
}

// What a dump is told about a byte. Only an ordinary one comes with its value.
pub type Cell = ordinary(u8) | unvetted | secret
