// Each account has one role, which is saved as its rank (`user.role`).
pub type Role = parent | teacher

// The gap is for roles that are added later, since a saved rank can't change its meaning.
pub table Role.rank(self) -> Int {
  :parent  => 0
  :teacher => 5
}
