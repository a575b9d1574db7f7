// What people, cars, floors and times are called in the output.
import ./building { Floor, ticks_per_second }

const names: List<Text> = [
  "Ann", "Bo", "Cy", "Di", "Ed", "Flo", "Gus", "Hal", "Ivy", "Jo", "Kim", "Lee", "Max", "Nia", "Oz",
  "Pat", "Quin", "Ray", "Sue", "Tom", "Uma", "Val", "Wes", "Xia", "Yul", "Zoe",
]

pub fn person(index: Size) -> Text {
  (name, round) = (names[index % names.size], index / names.size)
  if round == 0 { name } else { "{name}-{round + 1}" }
}

pub fn car_letter(index: Size) -> Text {
  require index < 26

  "{Char(u8(Int('A') + index))}"
}

// The floors must be in rising order. Two or more neighbors make a range.
pub fn floor_ranges(floors: [Floor]) -> Text {
  var ranges = List<Text>(), first = 0
  for at, floor in floors {
    if floors.get(at + 1) is some(next) and next == floor + 1 { continue }
    ranges.push(if at == first { "{floor}" } else { "{floors[first]}-{floor}" })
    first = at + 1
  }

  ranges.join(",")
}

// Minutes, seconds and tenths since the start.
pub fn clock(tick: Int) -> Text {
  second = tick / ticks_per_second
  "{second / 60}:{(second % 60).zero_pad(2)}.{tick % ticks_per_second}"
}

pub fn seconds(ticks: Int) -> Text { "{ticks / ticks_per_second}.{ticks % ticks_per_second} s" }

expect [person(0), person(25), person(26)] == ["Ann", "Zoe", "Ann-2"]
expect car_letter(2) == "C"
expect floor_ranges([0, 1, 3, 5, 6, 7, 63]) == "0-1,3,5-7,63"
expect [clock(0), clock(655), clock(60_000)] == ["0:00.0", "1:05.5", "100:00.0"]
expect seconds(655) == "65.5 s"
