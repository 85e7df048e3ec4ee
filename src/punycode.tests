import smtp

const letters = "az09éüßςσж中が한".char_list()

type Picks = List<u8> where it.size <= 10

test "a label of letters is encoded as smtp encodes it" (picks: Picks, last: u8) {
  label = picks.map(pick => letters[pick % letters.size]) + [letters[4 + last % (letters.size - 4)]]
  address = smtp.Address.parse_international("x@{Text.from_chars(label)}") else never
  expect address.with_ascii_domain().as_str() == "x@{encode(label)}"
}
