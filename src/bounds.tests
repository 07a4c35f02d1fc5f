fn relative(millionths: cut.Millionths) -> Bound { :relative(Share { millionths }) }

test "a bound has one of three forms" {
  (text, variable, bound): (Text, Text?, Bound) = each(
    ("tas=0.05", "tas", :absolute(0.05)),
    ("tas=1e-7", "tas", :absolute(1e-7)),
    ("tas=0", "tas", :absolute(0.0)),
    ("tas=1e-999", "tas", :absolute(0.0)),
    ("a=b=+2", "a=b", :absolute(2.0)),
    ("tas=0.5%", "tas", relative(5000)),
    ("0.0001%", none, relative(1)),
    ("0%", none, relative(0)),
    ("100%", none, relative(1_000_000)),
  )

  expect MaxError.read(text) == MaxError { variable, bound }
  expect MaxError.read("{MaxError { variable, bound }}") == MaxError { variable, bound }
}

test "nothing else is a bound" {
  expect MaxError.read(each("", "0.5", "0", "tas", "%", "-1%", "100.0001%", "0.00001%")) is none
  amount =
    each("", "-1", "-0", "-1e-999", "inf", "nan", "1e999", "0x1p3", " 1", "1K", "101%", "1%%")
  expect MaxError.read("tas={amount}") is none
}

test "an error that equals a bound meets it, and every bound has to be met" {
  precision = each(Precision.all)
  errors = Errors { moved: 1, largest: precision.cell(0.25), relative: 5000 }
  expect are_met([:absolute(0.25), relative(5000)], errors, precision)

  // The first of these would be 0.25 as a float32.
  broken = each(Bound.absolute(0.25.nextafter(0.0)), relative(4999))
  expect not are_met([:absolute(1.0), broken, relative(10_000)], errors, precision)
}
