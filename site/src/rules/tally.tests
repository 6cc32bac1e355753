import ./helpers { metres }

test "8 km stands for anything that rounds to it" {
  advertised = metres(8000, grain: 1000)
  verdicts =
    [3499, 3500, 4500, 4501].map(last => judge(advertised, [metres(4000), metres(u16(last))], true))
  expect verdicts == [:too_short, :adds_up, :adds_up, :too_long]
}

expect judge(metres(8000, grain: 100), [metres(8300)], true) == :too_long
expect judge(metres(1000, grain: 1000), [metres(1400)], true) == :too_long
expect judge(metres(8000, grain: 100, is_rough: true), [metres(8800)], true) == :adds_up
expect judge(metres(8000, grain: 100), [metres(8800, is_rough: true)], true) == :adds_up

test "a stretch with no distance can explain a shortfall, but never an excess" {
  expect judge(metres(8000), [metres(5000)], false) == :unsure
  expect judge(metres(8000), [metres(9000)], false) == :too_long
}
