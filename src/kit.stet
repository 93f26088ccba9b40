// One press kit, and the rules for changing it.
import server/store

pub type Kit {
  pub readonly version: Int = 0,  // This counts the editors' changes.
}

pub Kit is store.Row

pub fn Kit.new() -> Kit { Kit {} }
