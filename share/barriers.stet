// Why a farmer couldn't try some advice. The screens and the download name these alike.

pub type Barrier = cost | not_available | labor | weather | not_understood | not_convinced | other

pub table Barrier.label(self) -> Str {
  :cost           => "Cost"
  :not_available  => "Not sold nearby"
  :labor          => "No time or labor"
  :weather        => "Weather"
  :not_understood => "Unsure how"
  :not_convinced  => "Not convinced"
  :other          => "Another reason"
}
