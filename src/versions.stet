// What an address held, in just enough detail to tell it from anything else that it held.

pub type Version = | content(fingerprint: Text)

// A key to sort versions by.
pub fn Version.order(self) -> Str {
  match self {
    :content(fingerprint) => fingerprint
  }
}

pub fn Version.fingerprint(self) -> Str {
  match self {
    :content(fingerprint) => fingerprint
  }
}
