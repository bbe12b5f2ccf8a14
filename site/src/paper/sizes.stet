// The sizes that the fish can be printed at. Cuts are always kept at full size.

// Each is a whole number of quarters, which keeps the sums that compare lengths exact and small.
pub table PrintSize | quarters: Int {
  full              | 4
  three_quarters    | 3
  half              | 2
}

pub fn PrintSize.percent(self) -> Int { @quarters * 25 }

pub fn PrintSize.label(self) -> Text { "{@percent()}%" }

// How long a length on the fish is once it's printed, rounded down.
pub fn PrintSize.printed(self, length: Int) -> Int { length * @quarters / 4 }

pub fn PrintSize.scale(self) -> F64 { F64(@quarters) / 4.0 }

// The length on the fish that's printed this long, rounded up.
pub fn PrintSize.on_fish(self, length: Int) -> Int { (length * 4).ceil_div(@quarters) }

expect PrintSize.all.map(size => size.label()) == ["100%", "75%", "50%"]
expect PrintSize.all.map(size => size.on_fish(20)) == [20, 27, 40]
