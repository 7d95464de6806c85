// Bees for the tests of several modules.
import ./angle
import ./bees { Bee }

pub fn bee(degrees: [Int]) -> Bee {
  Bee { key: "", headings: degrees.map(heading => angle.wrap(heading * angle.degree)) }
}

pub fn one_flight_each(degrees: [Int]) -> List<Bee> { degrees.map(heading => bee([heading])) }
