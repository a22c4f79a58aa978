import sizes { Error, Settings }
import ./helpers { in_cm, only, read }

test "a label may come before or after its number" {
  text = each(
    "W30 x H40 cm",
    "30W x 40H cm",
    "30cmWx40cmH",
    "w 30 h 40 cm",
    "30 w 40 h cm",
    "30Wx40Hcm",
    "Width: 30 cm, Height: 40 cm",
    "W = 30; H = 40 cm",
    "width - 30 cm\nheight - 40 cm",
    "W30/H40 cm",
    "30 cm wide by 40 cm high",
    "30 wide and 40 cm tall",
    "30-cm-wide x ht. 40",
    "30 W x H 40 cm",
    "30 wide. x 40 cm high",
    "30 cm in width, 40 in cm height",
    "30 W H: 40 cm",
    "Width in cm: 30 x 40 H",
  )
  expect read(text) == "width 30 cm x height 40 cm"
}

test "a side is found by its axis, in any order" {
  reading = only("H 6'2\" x 18\"D x 3 ft")
  expect "{reading}" == "height 74 in x depth 18 in x 3 ft"
  expect reading.along(:depth) == only("1.5 ft").sides[0].length
  expect reading.along(:width) is none
}

test "round and flat things have labels too" {
  expect read("Ø30 x 2 m long x 5 mm thick") == "diameter 30 m x length 2 m x thickness 5 mm"
  expect read("3 in dia.") == "diameter 3 in"
}

test "a label between two numbers may be either's" {
  expect read("120 x 60 H 75 cm")
    == "120 cm x height 60 cm x 75 cm or 120 cm x 60 cm x height 75 cm"
  expect read(each("120 x 60 H75 cm", "120 x 60 H: 75 cm")) == "120 cm x 60 cm x height 75 cm"
  expect read(each("120 x 60H 75 cm", "120 x 60 high 75 cm")) == "120 cm x height 60 cm x 75 cm"
}

test "a label keeps two sides from being added" {
  expect read("W 2 m H 30 cm") == "width 2 m x height 30 cm"
  expect read("2 m W 30 cm H") == "width 2 m x height 30 cm"
}

test "a unit next to a number beats one next to its label" {
  expect read("Width in cm: 2 m") == "width 2 m"
}

test "a minus sign isn't skipped as a dash" {
  expect read(each("W-30 - H-40 cm", "30W-40H cm", "30 W-40 H cm")) == "width 30 cm x height 40 cm"
  expect read("W -30 cm") fails Error { problem: :expected_number, offset: 2 }
  expect read("30W -40H cm") fails Error { problem: :expected_number, offset: 4 }
}

test "labels that don't fit are refused" {
  expect read("W30 x W40 cm") fails Error { problem: :repeated_axis, offset: 7 }
  expect read("W 30 cm H") fails Error { problem: :expected_number, offset: 9 }
  expect read("wide 30 cm") fails Error { problem: :expected_number, offset: 0 }
  expect read("D.75 in") fails Error { problem: :malformed_number, offset: 1 }
  expect read("500 ml") fails Error { problem: :unknown_word, offset: 4 }
}

const furniture = Settings { axes: [:width, :depth, :height] }

test "sides with no label take the default axes, and that's reported" {
  reading = only("80 x 40 cm", furniture)
  expect "{reading}" == "width 80 cm x depth 40 cm"
  expect reading.assumptions() == [(0, :axis(:width)), (1, :axis(:depth))]
}

test "a label beats the default order, and its axis isn't used again" {
  reading = only("75 x 40 x 80W cm", furniture)
  expect "{reading}" == "depth 75 cm x height 40 cm x width 80 cm"
  expect reading.assumptions() == [(0, :axis(:depth)), (1, :axis(:height))]
}

test "with too few default axes, none is guessed" {
  reading = only("1 x 2H x 3 x 4 m", furniture)
  expect "{reading}" == "1 m x height 2 m x 3 m x 4 m" and reading.assumptions().is_empty()
  expect read("1 x 2 m", Settings { axes: [:width, :width] }) == "1 m x 2 m"
}

test "a label between two numbers keeps both readings under a default order" {
  expect read("80 W 40 cm", Settings { axes: [:height] })
    == "width 80 cm x height 40 cm or height 80 cm x width 40 cm"
}

test "a label with a dash after it isn't forced on the number before it" {
  expect read(each("120 x 60 H-75 cm", "120 x 60 cm\nHeight - 75 cm"))
    == "120 cm x height 60 cm x 75 cm or 120 cm x 60 cm x height 75 cm"
}

// Returns each run of up to three pieces that can stand between a label and its number.
fn label_links() -> List<Text> {
  pieces: List<Text> = ["", " ", "-", " - ", ":", " = ", " cm", " (cm)", "-cm", " in cm", "."]
  pieces
    .flat_map(a => pieces.flat_map(b => pieces.map(c => a + b + c)))
    .filter(link => (read("H{link}75 cm") catch _ { "" }) == "height 75 cm")
}

test "a label that can lead a number still can when another side comes just before it" {
  front = each("60 ", "60 cm ", "60 cm\n")
  links = label_links()
  expect links.size > 100
  for link in links {
    expect read("{front}H{link}75 cm").ends_with("60 cm x height 75 cm")
  }
}

test "a depth in meters isn't read as decimeters" {
  expect read("2W x 3H x 4Dm") fails Error { problem: :unknown_word, offset: 11 }
}

test "milliliters aren't a length in meters" {
  expect read("500 mL", in_cm) fails Error { offset: 4, .. }
  expect read("Height: 20 cm, 500 mL", in_cm) fails Error { offset: 19, .. }
  expect read("2mL x 50cmW", in_cm) == "length 2 m x width 50 cm"
}

test "a volume that can't be told from a length is read as one" {
  expect read("500 ML") == "length 500 m"
  expect read("20cmH, 500 mL") == "height 20 cm x length 500 m"
}

test "mL is a length only beside another side whose label touches its unit" {
  joined: List<Text> = ["50cmW", "50 cmW", "50Wcm", "Wcm 50", "50\"W", "50'high", "50inD", "50mmØ"]
  apart: List<Text> = ["50", "50cm", "50W", "W50cm", "50cm W", "50W cm", "50cm(W)", "50in.W"]
  volume = each("2mL", "2 mL", "2.5 mL.", "1/2mL", "2 (mL)", "1 km 2 mL")
  joint = each(" x ", "x", "; ", ", ")
  for other in joined + apart {
    for text in ["{volume}{joint}{other}", "{other}{joint}{volume}"] {
      if joined.has(other) {
        expect read(text) == read(text.replace("mL", "m long"))
      } else {
        expect read(text) fails Error { offset, .. } and text.find_bytes("mL") == offset
      }
    }
  }
}
