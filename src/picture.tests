import ./nap { Blow }

test "a whale is launched, and the others hang at their depths" {
  before = [Whale.new(3), Whale.new(2), Whale.new(2)]
  blows = [Blow { bubbles: 2, side: :right }, Blow { bubbles: 1, side: :left }, nap.no_bubbles]
  after = nap.play_turn(before, blows)
  picture = draw([
    Column { name: "ann", whale: after[0], total: 112, lift: 1 },
    Column { name: "bob", whale: after[1], total: 7, lift: 2, has_just_woken: true },
    Column { name: "Bartholomew", whale: after[2], total: 40 },
  ])
  expect picture.lines() == [
    `                 SNORT!`,
    `                  \|/`,
    `~~~~~~~~~~~~~~~~~(O##)=<~~~~~~~~~~~~~~`,
    ` +40               o o       .---.`,
    ` +20        z                |- -|`,
    ` +12     .---.               |###|`,
    `  +8     |- -|                \#/`,
    `  +6     |###|               _/^\_`,
    `  +5      \#/`,
    `  +4     _/^\_`,
    `  +3       o`,
    `          ann      bob    Bartholomew`,
    `depth      3        0          1`,
    `breath   OOO..    awake      OOOOO`,
    `dreams    12        0         40`,
    `total     112       7         40`,
  ]
}

test "eight whales fit in 80 columns" {
  picture =
    draw(List.filled(8, Column { name: "Mildred", whale: Whale.new(6), total: 1234, lift: 10 }))
  expect picture.lines().all(text => text.size < 80)
}

test "a wide name keeps the columns in line" {
  picture =
    draw(["鯨鯨鯨鯨鯨鯨", "ann"].map(name => Column { name, whale: Whale.new(1), total: 0 }))
  expect picture.lines().has(" +40       .---.       .---.")
  expect picture.lines().has("        鯨鯨鯨鯨鯨鯨    ann")
}

test "the truce row points to each whale's partners" {
  sleeping = Column { name: "ann", whale: Whale.new(1), total: 0 }
  picture = draw([
    Column { ..sleeping, has_left_partner: true },
    sleeping,
    Column { ..sleeping, has_right_partner: true },
    Column { ..sleeping, has_left_partner: true, has_right_partner: true },
  ])
  expect picture.lines().last_items(4)[..3] == [
    `breath   OOOOO    OOOOO    OOOOO    OOOOO`,
    `truce      <                 >       <>`,
    `dreams     0        0        0        0`,
  ]
}
