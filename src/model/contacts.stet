// The farmers who ring the line.
import ../../share/phone_numbers

pub type FarmerName = Text
  where not it.is_blank() and it.char_count() <= 100, "Enter a name of up to 100 characters."

pub type Village = Text where it.char_count() <= 100, "Keep the village to 100 characters."

pub type PhoneNumber = Text
  where phone_numbers.is_valid(it), "Enter a phone number of 7 to 15 digits."

// Their number is in a private table of its own.
pub data Farmer { name: FarmerName, village: Village }
