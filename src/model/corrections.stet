// What a farmer's details were before each time that they were changed.
import time { Date }
import server/private_rows { Private }
import ./contacts { Farmer, PhoneNumber }

// All of a farmer's details at one time. The number is as private here as in its own table.
pub data Contact { farmer: Farmer, phone: Private<PhoneNumber> }

pub data Correction { day: Date, adviser_id: Text, before: Contact, after: Contact }
