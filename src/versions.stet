// What an address held, in just enough detail to tell it from anything else that it held.

pub type Version = content(fingerprint: Text) | redirect(target: Text)

// A key to sort versions by, which puts content first.
pub fn Version.order(self) -> (Bool, Str) {
  match self {
    :content(fingerprint) => (false, fingerprint)
    :redirect(target) => (true, target)
  }
}

pub fn Version.fingerprint(self) -> Str? {
  if self is :content(fingerprint) { fingerprint } else { none }
}

pub fn Version.target(self) -> Str? {
  if self is :redirect(target) { target } else { none }
}
