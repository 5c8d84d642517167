import ./samples { raw_bytes }

fn Offices.site_at(self, address: Str) -> Text? {
  @site_of(addr.parse(address) else panic("that's an address")).map(site => copy site.text)
}

test "a phone is in the office of the smallest network that holds it" {
  offices = parse("network,site\n10.1.0.0/16,Paris\n10.0.0.0/8,\n2001:db8::/32,Oslo\n")
  expect offices.site_at("10.1.2.3") == "Paris"
  expect offices.site_at("::ffff:10.1.2.3") == "Paris"
  expect offices.site_at("2001:db8::7") == "Oslo"
  expect offices.site_at("10.2.0.1") == ""
  expect offices.site_at("192.0.2.1") is none
}

test "a mistyped or repeated network is refused" {
  expect parse("network,site\n10.1.2.3/8,Paris\n") fails csv.RecordError { line: 2, .. }
  expect parse("network,site\n10.0.0.0/8,Paris\n10.0.0.0/8,Oslo\n") fails RepeatedNetwork {
    line: 3,
  }
}

test "a row that isn't UTF-8 is refused" {
  expect parse(raw_bytes("network,site\n10.0.0.0/8,Malm%F6")) fails NotUtf8 {}
}

test "a file with no rows is accepted just when it has every column" {
  cells = [each("network", " site", "10.0.0.0/8", ""), each("network", " site", "Oslo", "")]
  is_accepted = (parse(cells.join(",")).site_at("10.0.0.1") is none) catch _ { false }
  expect is_accepted == (cells.has("network") and cells.has(" site"))
}
