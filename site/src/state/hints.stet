// The hints that have been counted. Each is saved as a key of its own, with nothing in it, so that
// counting one never saves over another window's step or hint. Older saves have theirs in the
// journal, and those are left to rules/old_hints.stet.
import page

pub const key_prefix = "hint/"

// Hints belong to an expedition, by its name. A browser's first expedition has no name, and the
// others get theirs from `after_landing` or `after_lost_save`.
pub type Hints { pub readonly expedition_name: Text?, keys: List<Text> = [] }

pub fn Hints.new(take expedition_name: Text?) -> Hints {
  var hints = Hints { expedition_name }
  hints.read_again()
  hints
}

pub fn Hints.after_landing() -> Hints { Hints(page.uuid()) }

// Each tab finds the loss for itself, and they all have to arrive at the same name.
pub fn Hints.after_lost_save(lost_name: Text?) -> Hints { Hints("after-{lost_name else ""}") }

fn Hints.prefix(self) -> Text { "{key_prefix}{@expedition_name else "first"}/" }

pub fn Hints.count(self) -> Int { @keys.size }

pub fn Hints.add(edit self) {
  claim @count() == (old self).count() + 1

  @keys.push("{@prefix()}{page.uuid()}")
}

// Takes in those that other windows have saved.
pub fn Hints.read_again(edit self) {
  known = Set.of(@keys)
  @keys.append(
    Storage.keys(:local).filter(key => key.starts_with(@prefix()) and not known.has(key))
  )
}

// Any that a full storage refused, or that the browser has erased, are tried again.
pub fn Hints.save(self) {
  for key in @keys {
    if Storage.get(:local, key) is none { _ = Storage.set(:local, key, "") }
  }
}

pub fn Hints.erase_other_expeditions(self) {
  for key in Storage.keys(:local) {
    if key.starts_with(key_prefix) and not key.starts_with(@prefix()) {
      _ = Storage.set(:local, key, none)
    }
  }
}
