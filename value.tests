test compare {
  :int(1), :int(2)                         => :less
  :int(2), :float(2.0)                     => :same
  :int(2), :float(2.5)                     => :less
  :int(-2), :float(-2.5)                   => :greater
  :float(-0.0), :int(0)                    => :same
  :float(0.5), :int(0)                     => :greater
  :float(0.5), :float(0.25)                => :greater
  :text("2027-01-06"), :text("2027-01-10") => :less
  :text("a"), :text("a")                   => :same
  :text("1"), :int(1)                      => none
  :null, :null                             => none
}

test "integers aren't rounded when they're compared with floats" {
  expect compare(:int((1 << 53) + 1), :float(F64(1 << 53))) == :greater
  expect compare(:int(Int.max_value()), :float(F64(Int.max_value()))) == :less
  expect compare(:int(Int.min_value()), :float(F64(Int.min_value()))) == :same
  expect compare(:int(Int.min_value()), :float(-F64.infinity())) == :greater
}

test "a NaN has no order" {
  nan = Value.float(0.0 / 0.0)
  other = each(Value.int(0), Value.float(0.0), nan)
  expect compare(nan, other) is none and compare(other, nan) is none
}

test "a mixed pair is ordered as floats are, where those are exact" (integer: i32, float: F64) {
  expect compare(:int(integer), :float(float)) == compare(:float(F64(integer)), :float(float))
  expect compare(:float(float), :int(integer)) == compare(:float(float), :float(F64(integer)))
}

test is_same {
  :int(1), :float(1.0)     => true
  :bool(true), :bool(true) => true
  :bool(true), :int(1)     => false
  :text("a"), :text("A")   => false
}
