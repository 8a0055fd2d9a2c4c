// The hints that have been counted. Each is saved as a key of its own, with nothing in it, so that
// counting one never saves over another window's step or hint.
import page

pub const key_prefix = "hint/"

// `expedition` is the name of the one that they were given on.
pub type Hints { pub readonly expedition: Text?, keys: List<Text> = [] }

pub fn Hints.new(take expedition: Text?) -> Hints {
  var hints = Hints { expedition }
  hints.read_again()
  hints
}

pub fn Hints.count(self) -> Int { @keys.size }

pub fn Hints.add(edit self) {
  claim @count() == (old self).count() + 1

  @keys.push("{@prefix()}{page.uuid()}")
}

// Takes in those that other windows have saved.
pub fn Hints.read_again(edit self) {
  known = Set.of(@keys)
  @keys.append(
    Storage.keys(:local).filter(key => key.starts_with(@prefix()) and not known.has(key))
  )
}

// Any that a full storage refused, or that the browser has erased, are tried again.
pub fn Hints.save(self) {
  for key in @keys {
    if Storage.get(:local, key) is none { _ = Storage.set(:local, key, "") }
  }
}

pub fn Hints.erase_other_expeditions(self) {
  for key in Storage.keys(:local) {
    if key.starts_with(key_prefix) and not key.starts_with(@prefix()) {
      _ = Storage.set(:local, key, none)
    }
  }
}

fn Hints.prefix(self) -> Text { "{key_prefix}{@expedition else "first"}/" }
