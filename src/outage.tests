import ./building { Site }
import ./helpers { annex }

fn in_office(list: Str) -> Text {
  building = take_out(Site.office.building(), list) catch bad { return bad.name }
  letters(building).join(" ")
}

test in_office {
  "B"       => "B"
  "D,A"     => "A D"
  "C,B,D,A" => "A B C D"
  "E"       => "no_such_car"
  "A,Z"     => "no_such_car"
  "B,D,B"   => "repeated_car"
  ""        => "not_letters"
  "b"       => "not_letters"
  "BD"      => "not_letters"
  "B,"      => "not_letters"
  ",B"      => "not_letters"
  "B, D"    => "not_letters"
  "A-C"     => "not_letters"
  "@"       => "not_letters"
  "["       => "not_letters"
  "É"       => "not_letters"
}

test "any of 26 cars can be taken out, and nothing else changes" {
  index = each(0..26)
  whole = Building { ..annex(), cars: List.filled(26, annex().cars[1]) }
  var expected = copy whole
  expected.cars[index].is_in_service = false
  expect take_out(whole, car_letter(index)) == expected
}
