// Each account has one role, which is saved as its rank (`user.role`). A higher rank doesn't
// include a lower one's work: access.stet says who does what. Only an owner is `Staff`.

pub type Role = hand | vet | shipper | owner

// The gap is for roles that are added later, since a saved rank can't change its meaning.
pub table Role.rank(self) -> Int {
  :hand    => 0
  :vet     => 1
  :shipper => 2
  :owner   => 5
}

pub table with_rank(rank: Int) -> Role {
  1    => :vet
  2    => :shipper
  5    => :owner
  else => :hand
}

claim every role: Role { with_rank(role.rank()) == role }

// Accounts are saved with these numbers, so a swap would give people each other's jobs.
claim with_rank(0) == :hand
  and with_rank(1) == :vet
  and with_rank(2) == :shipper
  and with_rank(5) == :owner

// `Staff` lets in any rank from the owner's up, and only an owner may manage people.
claim every role: Role { (role.rank() >= Role.owner.rank()) == (role == :owner) }
