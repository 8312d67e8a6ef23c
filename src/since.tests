test "a time may have a fraction of one to six digits, and keeps its spelling" {
  (fraction, micros) = each(
    ("", 0),
    (".0", 0),
    (".5", 500_000),
    (".05", 50_000),
    (".250", 250_000),
    (".1234", 123_400),
    (".99999", 999_990),
    (".000001", 1),
  )

  typed = "2027-01-07T09:00:00{fraction}Z"
  since = Since.read(typed) else panic("it was refused")
  expect "{since}" == typed and since.moment.micros() == 1_799_312_400_000_000 + micros
}

test "any time that a report prints can be pasted" (day: time.Date, second: u16, micros: u32) {
  moment = day.start_of_day() + 1s * Int(second) + 1us * Int(micros)
  expect Since.read("{moment}")?.moment == moment
}

test "a time may be far away, or on a leap day" {
  typed = each("0000-01-01T00:00:00Z", "2028-02-29T23:59:59Z", "9999-12-31T23:59:59.999999Z")
  expect Since.read(typed) is not none
}

test "other forms of a time are refused" {
  expect Since.read(each("", "today", "1799312400", "2027-01-07", "2027-01-07T09:00Z")) is none
  expect Since.read(each(" ", "+", "-", "1") + "2027-01-07T09:00:00Z") is none
  ending =
    each("", "+00:00", "-00", "+00Z", "+00:00Z", ".Z", ".0000000Z", ".5.5Z", "ZZ", "Z\n", "éZ")
  expect Since.read("2027-01-07T09:00:00{ending}") is none
}

test "no character of a time can be changed, but a digit for a digit" {
  var typed = copy "2027-01-07T09:00:00.25Z".bytes
  (at, byte) = (each(0..typed.size), u8(each(0..128)))
  if byte == typed[at] or (byte.is_digit() and typed[at].is_digit()) { return }
  typed[at] = byte
  expect Since.read(typed.utf8_lossy()) is none
}

test "a date or a time that doesn't exist is refused" {
  day = each("2027-02-29", "2100-02-29", "2027-04-31", "2027-13-01", "2027-00-01", "2027-01-00")
  expect Since.read("{day}T00:00:00Z") is none
  expect Since.read("2026-12-31T{each("24:00:00", "09:60:00", "09:00:61", "23:59:60")}Z") is none
}
