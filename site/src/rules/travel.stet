// How many working days a parcel takes to reach one customer.
import json { Json }
import ./catalog { Warehouse }

pub type TravelDays = u8 where 1 <= it <= 15, "Enter a whole number of working days from 1 to 15."

pub data TravelTimes { columbus: TravelDays = 2, dallas: TravelDays = 3, reno: TravelDays = 5 }

// The browser's room is limited, and most orders keep these times.
pub TravelTimes is Json { omits_defaults = true }

// An order starts with these, and they were every order's before each had its own.
pub const usual_times = TravelTimes {}

pub fn TravelTimes.days_from(self, warehouse: Warehouse) -> TravelDays {
  match warehouse {
    :columbus => @columbus
    :dallas => @dallas
    :reno => @reno
  }
}

pub fn TravelTimes.set(edit self, warehouse: Warehouse, days: TravelDays) {
  claim every other: Warehouse {
    @days_from(other) == if other == warehouse { days } else { (old self).days_from(other) }
  }

  match warehouse {
    :columbus => @columbus = days
    :dallas => @dallas = days
    :reno => @reno = days
  }
}
