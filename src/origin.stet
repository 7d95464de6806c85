// What headings are measured from.
import ./departure { Departure }
import ./flights { Flight }

pub type Origin = pattern | room

// From the room, the flights are those that the table would have if every pattern were 0.
pub fn measured_from(origin: Origin, take flights: List<Flight>) -> List<Flight> {
  claim if origin == :pattern { result == flights }
  claim if origin == :room {
    result.size == flights.size and every i, flight in flights {
      result[i] == Flight {
        ..flight,
        departure: Departure { heading: flight.departure.exit(), pattern: 0 },
      }
    }
  }

  if origin == :room {
    for edit flight in flights {
      flight.departure = Departure(flight.departure.exit(), pattern: 0)
    }
  }

  flights
}
