// How the page words things, so that every screen says them the same way.
import ../../src/roles { Role }

pub table role(of: Role) -> Str {
  :hand    => "Ranch hand"
  :vet     => "Veterinarian"
  :shipper => "Shipping manager"
  :owner   => "Owner"
}

pub fn animals(count: Int) -> Text { count.with_noun("animal", "animals") }
