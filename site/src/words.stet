// How the page words the server's values.
import ../../src/roles { Role }

pub table role(of: Role) -> Str {
  :adviser => "Phone adviser"
  :senior  => "Senior adviser"
  :admin   => "Admin"
}
