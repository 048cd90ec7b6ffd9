// Adds up minutes by their class.
import ../rules/usage { Use }
import ./slices { TimeSlice }

pub type Tally { by_class: [Int; 5] = [0; 5] }

pub fn Tally.of(slices: [TimeSlice]) -> Tally {
  // Every minute is counted once, and under its own class.
  claim result.total() == slices.sum(slice => slice.span.length())
  claim every class: Use {
    result.minutes(class)
      == slices.sum(slice => if slice.class == class { slice.span.length() } else { 0 })
  }

  claim result.booked_but_empty() == slices.sum(slice => if slice.class is :no_show | :left_early {
    slice.span.length()
  } else {
    0
  })

  claim result.booked()
    == slices.sum(slice => if slice.class is :unbooked | :vacant { 0 } else { slice.span.length() })

  var tally = Tally {}
  for slice in slices { tally.by_class[Int(slice.class)] += slice.span.length() }
  tally
}

pub fn Tally.minutes(self, class: Use) -> Int { @by_class[Int(class)] }

pub fn Tally.booked_but_empty(self) -> Int { @minutes(:no_show) + @minutes(:left_early) }

pub fn Tally.booked(self) -> Int { @minutes(:proper) + @booked_but_empty() }

pub fn Tally.total(self) -> Int { @booked() + @minutes(:unbooked) + @minutes(:vacant) }
