// How the page words the server's values.
import ../../src/problems { Topic }
import ../../src/roles { Role }

pub table role(of: Role) -> Str {
  :adviser => "Phone adviser"
  :senior  => "Senior adviser"
  :admin   => "Admin"
}

pub fn topic(of: Topic) -> Text { "{of.crop}: {of.name}" }

pub fn days(count: Int) -> Text { count.with_noun("day", "days") }
